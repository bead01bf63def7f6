{"functions":[{"name":"the vertex stage of the draw at site/src/picture/map.stet:29","language":"WGSL","notes":["its shader has 10,139 bytes"],"instructions":[{"name":"bit_and","text":"let v10 = i & 1i;","lines":[],"flow":"next","traits":[],"vectors":[]},{"name":"convert","text":"let v11 = f32(v10);","lines":[{"file":"std/page/graphics.stet","number":821}],"flow":"next","traits":[],"vectors":[]},{"name":"multiply","text":"let v12 = v11 * 2f;","lines":[{"file":"std/page/graphics.stet","number":821}],"flow":"next","traits":[],"vectors":[]},{"name":"bit_and","text":"let v13 = i & 2i;","lines":[{"file":"std/page/graphics.stet","number":821}],"flow":"next","traits":[],"vectors":[]},{"name":"convert","text":"let v14 = f32(v13);","lines":[{"file":"std/page/graphics.stet","number":821}],"flow":"next","traits":[],"vectors":[]},{"name":"multiply","text":"let v15 = v12 * 2f;","lines":[{"file":"std/page/graphics.stet","number":822}],"flow":"next","traits":[],"vectors":[]},{"name":"subtract","text":"let v16 = v15 - 1f;","lines":[{"file":"std/page/graphics.stet","number":822}],"flow":"next","traits":[],"vectors":[]},{"name":"multiply","text":"let v17 = v14 * 2f;","lines":[{"file":"std/page/graphics.stet","number":822}],"flow":"next","traits":[],"vectors":[]},{"name":"subtract","text":"let v18 = 1f - v17;","lines":[{"file":"std/page/graphics.stet","number":822}],"flow":"next","traits":[],"vectors":[]},{"name":"page.output","text":"corner.position[0] = v16;","lines":[{"file":"std/page/graphics.stet","number":822}],"flow":"next","traits":[],"vectors":[]},{"name":"page.output","text":"corner.position[1] = v18;","lines":[{"file":"std/page/graphics.stet","number":822}],"flow":"next","traits":[],"vectors":[]},{"name":"page.output","text":"corner.position[2] = 0f;","lines":[{"file":"std/page/graphics.stet","number":822}],"flow":"next","traits":[],"vectors":[]},{"name":"page.output","text":"corner.position[3] = 1f;","lines":[{"file":"std/page/graphics.stet","number":822}],"flow":"next","traits":[],"vectors":[]},{"name":"page.output","text":"corner.f0[0] = v12;","lines":[{"file":"std/page/graphics.stet","number":822}],"flow":"next","traits":[],"vectors":[]},{"name":"page.output","text":"corner.f0[1] = v14;","lines":[{"file":"std/page/graphics.stet","number":822}],"flow":"next","traits":[],"vectors":[]},{"name":"return","text":"return ","lines":[{"file":"std/page/graphics.stet","number":822}],"flow":"leave","traits":[],"vectors":[]}],"bytes":166},{"name":"the fragment stage of the draw at site/src/picture/map.stet:29","language":"WGSL","notes":["reads 4 textures","its shader has 10,139 bytes"],"instructions":[{"name":"multiply","text":"let v27 = corner.f0[0] * sent.a0;","lines":[{"file":"std/prelude/compiler_support.stet","number":352}],"flow":"next","traits":[],"vectors":[]},{"name":"multiply","text":"let v28 = corner.f0[1] * sent.a1;","lines":[{"file":"std/prelude/compiler_support.stet","number":352}],"flow":"next","traits":[],"vectors":[]},{"name":"add","text":"let v29 = sent.a2 + v27;","lines":[{"file":"std/prelude/compiler_support.stet","number":185}],"flow":"next","traits":[],"vectors":[]},{"name":"add","text":"let v30 = sent.a3 + v28;","lines":[{"file":"std/prelude/compiler_support.stet","number":185}],"flow":"next","traits":[],"vectors":[]},{"name":"call","text":"let k1 = f7_taps(v29); let v32 = k1[0]; let v33 = k1[1]; let v34 = k1[2];","lines":[{"file":"site/src/picture/layer.stet","number":25},{"file":"site/src/picture/survey.stet","number":114},{"file":"site/src/picture/map.stet","number":34},{"file":"site/src/picture/map.stet","number":29}],"flow":"next","callee":"taps","traits":[],"vectors":[]},{"name":"call","text":"let k2 = f7_taps(v30); let v36 = k2[0]; let v37 = k2[1]; let v38 = k2[2];","lines":[{"file":"site/src/picture/layer.stet","number":25},{"file":"site/src/picture/survey.stet","number":114},{"file":"site/src/picture/map.stet","number":34},{"file":"site/src/picture/map.stet","number":29}],"flow":"next","callee":"taps","traits":[],"vectors":[]},{"name":"page.sample","text":"let k3 = textureSampleLevel(b0, b0_s, vec2f(v32, v36), 0f); let v40 = k3[0]; let v41 = k3[1]; let v42 = k3[2]; let v43 = k3[3];","lines":[{"file":"site/src/picture/layer.stet","number":26},{"file":"site/src/picture/survey.stet","number":114},{"file":"site/src/picture/map.stet","number":34},{"file":"site/src/picture/map.stet","number":29}],"flow":"next","traits":[],"vectors":[]},{"name":"page.sample","text":"let k4 = textureSampleLevel(b0, b0_s, vec2f(v33, v36), 0f); let v45 = k4[0]; let v46 = k4[1]; let v47 = k4[2]; let v48 = k4[3];","lines":[{"file":"site/src/picture/layer.stet","number":26},{"file":"site/src/picture/survey.stet","number":114},{"file":"site/src/picture/map.stet","number":34},{"file":"site/src/picture/map.stet","number":29}],"flow":"next","traits":[],"vectors":[]},{"name":"subtract","text":"let v49 = v45 - v40;","lines":[{"file":"std/shading.stet","number":127},{"file":"std/shading.stet","number":169},{"file":"site/src/picture/layer.stet","number":26},{"file":"site/src/picture/survey.stet","number":114},{"file":"site/src/picture/map.stet","number":34},{"file":"site/src/picture/map.stet","number":29}],"flow":"next","traits":[],"vectors":[]},{"name":"subtract","text":"let v50 = v46 - v41;","lines":[{"file":"std/shading.stet","number":127},{"file":"std/shading.stet","number":169},{"file":"site/src/picture/layer.stet","number":26},{"file":"site/src/picture/survey.stet","number":114},{"file":"site/src/picture/map.stet","number":34},{"file":"site/src/picture/map.stet","number":29}],"flow":"next","traits":[],"vectors":[]},{"name":"subtract","text":"let v51 = v47 - v42;","lines":[{"file":"std/shading.stet","number":127},{"file":"std/shading.stet","number":169},{"file":"site/src/picture/layer.stet","number":26},{"file":"site/src/picture/survey.stet","number":114},{"file":"site/src/picture/map.stet","number":34},{"file":"site/src/picture/map.stet","number":29}],"flow":"next","traits":[],"vectors":[]},{"name":"subtract","text":"let v52 = v48 - v43;","lines":[{"file":"std/shading.stet","number":127},{"file":"std/shading.stet","number":169},{"file":"site/src/picture/layer.stet","number":26},{"file":"site/src/picture/survey.stet","number":114},{"file":"site/src/picture/map.stet","number":34},{"file":"site/src/picture/map.stet","number":29}],"flow":"next","traits":[],"vectors":[]},{"name":"multiply","text":"let v53 = v49 * v34;","lines":[{"file":"std/shading.stet","number":127},{"file":"std/shading.stet","number":169},{"file":"site/src/picture/layer.stet","number":26},{"file":"site/src/picture/survey.stet","number":114},{"file":"site/src/picture/map.stet","number":34},{"file":"site/src/picture/map.stet","number":29}],"flow":"next","traits":[],"vectors":[]},{"name":"multiply","text":"let v54 = v50 * v34;","lines":[{"file":"std/shading.stet","number":127},{"file":"std/shading.stet","number":169},{"file":"site/src/picture/layer.stet","number":26},{"file":"site/src/picture/survey.stet","number":114},{"file":"site/src/picture/map.stet","number":34},{"file":"site/src/picture/map.stet","number":29}],"flow":"next","traits":[],"vectors":[]},{"name":"multiply","text":"let v55 = v51 * v34;","lines":[{"file":"std/shading.stet","number":127},{"file":"std/shading.stet","number":169},{"file":"site/src/picture/layer.stet","number":26},{"file":"site/src/picture/survey.stet","number":114},{"file":"site/src/picture/map.stet","number":34},{"file":"site/src/picture/map.stet","number":29}],"flow":"next","traits":[],"vectors":[]},{"name":"multiply","text":"let v56 = v52 * v34;","lines":[{"file":"std/shading.stet","number":127},{"file":"std/shading.stet","number":169},{"file":"site/src/picture/layer.stet","number":26},{"file":"site/src/picture/survey.stet","number":114},{"file":"site/src/picture/map.stet","number":34},{"file":"site/src/picture/map.stet","number":29}],"flow":"next","traits":[],"vectors":[]},{"name":"add","text":"let v57 = v40 + v53;","lines":[{"file":"std/shading.stet","number":127},{"file":"std/shading.stet","number":169},{"file":"site/src/picture/layer.stet","number":26},{"file":"site/src/picture/survey.stet","number":114},{"file":"site/src/picture/map.stet","number":34},{"file":"site/src/picture/map.stet","number":29}],"flow":"next","traits":[],"vectors":[]},{"name":"add","text":"let v58 = v41 + v54;","lines":[{"file":"std/shading.stet","number":127},{"file":"std/shading.stet","number":169},{"file":"site/src/picture/layer.stet","number":26},{"file":"site/src/picture/survey.stet","number":114},{"file":"site/src/picture/map.stet","number":34},{"file":"site/src/picture/map.stet","number":29}],"flow":"next","traits":[],"vectors":[]},{"name":"add","text":"let v59 = v42 + v55;","lines":[{"file":"std/shading.stet","number":127},{"file":"std/shading.stet","number":169},{"file":"site/src/picture/layer.stet","number":26},{"file":"site/src/picture/survey.stet","number":114},{"file":"site/src/picture/map.stet","number":34},{"file":"site/src/picture/map.stet","number":29}],"flow":"next","traits":[],"vectors":[]},{"name":"add","text":"let v60 = v43 + v56;","lines":[{"file":"std/shading.stet","number":127},{"file":"std/shading.stet","number":169},{"file":"site/src/picture/layer.stet","number":26},{"file":"site/src/picture/survey.stet","number":114},{"file":"site/src/picture/map.stet","number":34},{"file":"site/src/picture/map.stet","number":29}],"flow":"next","traits":[],"vectors":[]},{"name":"page.sample","text":"let k5 = textureSampleLevel(b0, b0_s, vec2f(v32, v37), 0f); let v62 = k5[0]; let v63 = k5[1]; let v64 = k5[2]; let v65 = k5[3];","lines":[{"file":"site/src/picture/layer.stet","number":27},{"file":"site/src/picture/survey.stet","number":114},{"file":"site/src/picture/map.stet","number":34},{"file":"site/src/picture/map.stet","number":29}],"flow":"next","traits":[],"vectors":[]},{"name":"page.sample","text":"let k6 = textureSampleLevel(b0, b0_s, vec2f(v33, v37), 0f); let v67 = k6[0]; let v68 = k6[1]; let v69 = k6[2]; let v70 = k6[3];","lines":[{"file":"site/src/picture/layer.stet","number":27},{"file":"site/src/picture/survey.stet","number":114},{"file":"site/src/picture/map.stet","number":34},{"file":"site/src/picture/map.stet","number":29}],"flow":"next","traits":[],"vectors":[]},{"name":"subtract","text":"let v71 = v67 - v62;","lines":[{"file":"std/shading.stet","number":127},{"file":"std/shading.stet","number":169},{"file":"site/src/picture/layer.stet","number":27},{"file":"site/src/picture/survey.stet","number":114},{"file":"site/src/picture/map.stet","number":34},{"file":"site/src/picture/map.stet","number":29}],"flow":"next","traits":[],"vectors":[]},{"name":"subtract","text":"let v72 = v68 - v63;","lines":[{"file":"std/shading.stet","number":127},{"file":"std/shading.stet","number":169},{"file":"site/src/picture/layer.stet","number":27},{"file":"site/src/picture/survey.stet","number":114},{"file":"site/src/picture/map.stet","number":34},{"file":"site/src/picture/map.stet","number":29}],"flow":"next","traits":[],"vectors":[]},{"name":"subtract","text":"let v73 = v69 - v64;","lines":[{"file":"std/shading.stet","number":127},{"file":"std/shading.stet","number":169},{"file":"site/src/picture/layer.stet","number":27},{"file":"site/src/picture/survey.stet","number":114},{"file":"site/src/picture/map.stet","number":34},{"file":"site/src/picture/map.stet","number":29}],"flow":"next","traits":[],"vectors":[]},{"name":"subtract","text":"let v74 = v70 - v65;","lines":[{"file":"std/shading.stet","number":127},{"file":"std/shading.stet","number":169},{"file":"site/src/picture/layer.stet","number":27},{"file":"site/src/picture/survey.stet","number":114},{"file":"site/src/picture/map.stet","number":34},{"file":"site/src/picture/map.stet","number":29}],"flow":"next","traits":[],"vectors":[]},{"name":"multiply","text":"let v75 = v71 * v34;","lines":[{"file":"std/shading.stet","number":127},{"file":"std/shading.stet","number":169},{"file":"site/src/picture/layer.stet","number":27},{"file":"site/src/picture/survey.stet","number":114},{"file":"site/src/picture/map.stet","number":34},{"file":"site/src/picture/map.stet","number":29}],"flow":"next","traits":[],"vectors":[]},{"name":"multiply","text":"let v76 = v72 * v34;","lines":[{"file":"std/shading.stet","number":127},{"file":"std/shading.stet","number":169},{"file":"site/src/picture/layer.stet","number":27},{"file":"site/src/picture/survey.stet","number":114},{"file":"site/src/picture/map.stet","number":34},{"file":"site/src/picture/map.stet","number":29}],"flow":"next","traits":[],"vectors":[]},{"name":"multiply","text":"let v77 = v73 * v34;","lines":[{"file":"std/shading.stet","number":127},{"file":"std/shading.stet","number":169},{"file":"site/src/picture/layer.stet","number":27},{"file":"site/src/picture/survey.stet","number":114},{"file":"site/src/picture/map.stet","number":34},{"file":"site/src/picture/map.stet","number":29}],"flow":"next","traits":[],"vectors":[]},{"name":"multiply","text":"let v78 = v74 * v34;","lines":[{"file":"std/shading.stet","number":127},{"file":"std/shading.stet","number":169},{"file":"site/src/picture/layer.stet","number":27},{"file":"site/src/picture/survey.stet","number":114},{"file":"site/src/picture/map.stet","number":34},{"file":"site/src/picture/map.stet","number":29}],"flow":"next","traits":[],"vectors":[]},{"name":"add","text":"let v79 = v62 + v75;","lines":[{"file":"std/shading.stet","number":127},{"file":"std/shading.stet","number":169},{"file":"site/src/picture/layer.stet","number":27},{"file":"site/src/picture/survey.stet","number":114},{"file":"site/src/picture/map.stet","number":34},{"file":"site/src/picture/map.stet","number":29}],"flow":"next","traits":[],"vectors":[]},{"name":"add","text":"let v80 = v63 + v76;","lines":[{"file":"std/shading.stet","number":127},{"file":"std/shading.stet","number":169},{"file":"site/src/picture/layer.stet","number":27},{"file":"site/src/picture/survey.stet","number":114},{"file":"site/src/picture/map.stet","number":34},{"file":"site/src/picture/map.stet","number":29}],"flow":"next","traits":[],"vectors":[]},{"name":"add","text":"let v81 = v64 + v77;","lines":[{"file":"std/shading.stet","number":127},{"file":"std/shading.stet","number":169},{"file":"site/src/picture/layer.stet","number":27},{"file":"site/src/picture/survey.stet","number":114},{"file":"site/src/picture/map.stet","number":34},{"file":"site/src/picture/map.stet","number":29}],"flow":"next","traits":[],"vectors":[]},{"name":"add","text":"let v82 = v65 + v78;","lines":[{"file":"std/shading.stet","number":127},{"file":"std/shading.stet","number":169},{"file":"site/src/picture/layer.stet","number":27},{"file":"site/src/picture/survey.stet","number":114},{"file":"site/src/picture/map.stet","number":34},{"file":"site/src/picture/map.stet","number":29}],"flow":"next","traits":[],"vectors":[]},{"name":"subtract","text":"let v83 = v79 - v57;","lines":[{"file":"std/shading.stet","number":127},{"file":"std/shading.stet","number":169},{"file":"site/src/picture/layer.stet","number":28},{"file":"site/src/picture/survey.stet","number":114},{"file":"site/src/picture/map.stet","number":34},{"file":"site/src/picture/map.stet","number":29}],"flow":"next","traits":[],"vectors":[]},{"name":"subtract","text":"let v84 = v80 - v58;","lines":[{"file":"std/shading.stet","number":127},{"file":"std/shading.stet","number":169},{"file":"site/src/picture/layer.stet","number":28},{"file":"site/src/picture/survey.stet","number":114},{"file":"site/src/picture/map.stet","number":34},{"file":"site/src/picture/map.stet","number":29}],"flow":"next","traits":[],"vectors":[]},{"name":"subtract","text":"let v85 = v81 - v59;","lines":[{"file":"std/shading.stet","number":127},{"file":"std/shading.stet","number":169},{"file":"site/src/picture/layer.stet","number":28},{"file":"site/src/picture/survey.stet","number":114},{"file":"site/src/picture/map.stet","number":34},{"file":"site/src/picture/map.stet","number":29}],"flow":"next","traits":[],"vectors":[]},{"name":"subtract","text":"let v86 = v82 - v60;","lines":[{"file":"std/shading.stet","number":127},{"file":"std/shading.stet","number":169},{"file":"site/src/picture/layer.stet","number":28},{"file":"site/src/picture/survey.stet","number":114},{"file":"site/src/picture/map.stet","number":34},{"file":"site/src/picture/map.stet","number":29}],"flow":"next","traits":[],"vectors":[]},{"name":"multiply","text":"let v87 = v83 * v38;","lines":[{"file":"std/shading.stet","number":127},{"file":"std/shading.stet","number":169},{"file":"site/src/picture/layer.stet","number":28},{"file":"site/src/picture/survey.stet","number":114},{"file":"site/src/picture/map.stet","number":34},{"file":"site/src/picture/map.stet","number":29}],"flow":"next","traits":[],"vectors":[]},{"name":"multiply","text":"let v88 = v84 * v38;","lines":[{"file":"std/shading.stet","number":127},{"file":"std/shading.stet","number":169},{"file":"site/src/picture/layer.stet","number":28},{"file":"site/src/picture/survey.stet","number":114},{"file":"site/src/picture/map.stet","number":34},{"file":"site/src/picture/map.stet","number":29}],"flow":"next","traits":[],"vectors":[]},{"name":"multiply","text":"let v89 = v85 * v38;","lines":[{"file":"std/shading.stet","number":127},{"file":"std/shading.stet","number":169},{"file":"site/src/picture/layer.stet","number":28},{"file":"site/src/picture/survey.stet","number":114},{"file":"site/src/picture/map.stet","number":34},{"file":"site/src/picture/map.stet","number":29}],"flow":"next","traits":[],"vectors":[]},{"name":"multiply","text":"let v90 = v86 * v38;","lines":[{"file":"std/shading.stet","number":127},{"file":"std/shading.stet","number":169},{"file":"site/src/picture/layer.stet","number":28},{"file":"site/src/picture/survey.stet","number":114},{"file":"site/src/picture/map.stet","number":34},{"file":"site/src/picture/map.stet","number":29}],"flow":"next","traits":[],"vectors":[]},{"name":"add","text":"let v91 = v57 + v87;","lines":[{"file":"std/shading.stet","number":127},{"file":"std/shading.stet","number":169},{"file":"site/src/picture/layer.stet","number":28},{"file":"site/src/picture/survey.stet","number":114},{"file":"site/src/picture/map.stet","number":34},{"file":"site/src/picture/map.stet","number":29}],"flow":"next","traits":[],"vectors":[]},{"name":"add","text":"let v92 = v58 + v88;","lines":[{"file":"std/shading.stet","number":127},{"file":"std/shading.stet","number":169},{"file":"site/src/picture/layer.stet","number":28},{"file":"site/src/picture/survey.stet","number":114},{"file":"site/src/picture/map.stet","number":34},{"file":"site/src/picture/map.stet","number":29}],"flow":"next","traits":[],"vectors":[]},{"name":"add","text":"let v93 = v59 + v89;","lines":[{"file":"std/shading.stet","number":127},{"file":"std/shading.stet","number":169},{"file":"site/src/picture/layer.stet","number":28},{"file":"site/src/picture/survey.stet","number":114},{"file":"site/src/picture/map.stet","number":34},{"file":"site/src/picture/map.stet","number":29}],"flow":"next","traits":[],"vectors":[]},{"name":"add","text":"let v94 = v60 + v90;","lines":[{"file":"std/shading.stet","number":127},{"file":"std/shading.stet","number":169},{"file":"site/src/picture/layer.stet","number":28},{"file":"site/src/picture/survey.stet","number":114},{"file":"site/src/picture/map.stet","number":34},{"file":"site/src/picture/map.stet","number":29}],"flow":"next","traits":[],"vectors":[]},{"name":"call","text":"let k7 = f7_taps(v29); let v96 = k7[0]; let v97 = k7[1]; let v98 = k7[2];","lines":[{"file":"site/src/picture/layer.stet","number":25},{"file":"site/src/picture/survey.stet","number":114},{"file":"site/src/picture/map.stet","number":34},{"file":"site/src/picture/map.stet","number":29}],"flow":"next","callee":"taps","traits":[],"vectors":[]},{"name":"call","text":"let k8 = f7_taps(v30); let v100 = k8[0]; let v101 = k8[1]; let v102 = k8[2];","lines":[{"file":"site/src/picture/layer.stet","number":25},{"file":"site/src/picture/survey.stet","number":114},{"file":"site/src/picture/map.stet","number":34},{"file":"site/src/picture/map.stet","number":29}],"flow":"next","callee":"taps","traits":[],"vectors":[]},{"name":"page.sample","text":"let k9 = textureSampleLevel(b1, b1_s, vec2f(v96, v100), 0f); let v104 = k9[0]; let v105 = k9[1]; let v106 = k9[2]; let v107 = k9[3];","lines":[{"file":"site/src/picture/layer.stet","number":26},{"file":"site/src/picture/survey.stet","number":114},{"file":"site/src/picture/map.stet","number":34},{"file":"site/src/picture/map.stet","number":29}],"flow":"next","traits":[],"vectors":[]},{"name":"page.sample","text":"let k10 = textureSampleLevel(b1, b1_s, vec2f(v97, v100), 0f); let v109 = k10[0]; let v110 = k10[1]; let v111 = k10[2]; let v112 = k10[3];","lines":[{"file":"site/src/picture/layer.stet","number":26},{"file":"site/src/picture/survey.stet","number":114},{"file":"site/src/picture/map.stet","number":34},{"file":"site/src/picture/map.stet","number":29}],"flow":"next","traits":[],"vectors":[]},{"name":"subtract","text":"let v113 = v109 - v104;","lines":[{"file":"std/shading.stet","number":127},{"file":"std/shading.stet","number":169},{"file":"site/src/picture/layer.stet","number":26},{"file":"site/src/picture/survey.stet","number":114},{"file":"site/src/picture/map.stet","number":34},{"file":"site/src/picture/map.stet","number":29}],"flow":"next","traits":[],"vectors":[]},{"name":"subtract","text":"let v114 = v110 - v105;","lines":[{"file":"std/shading.stet","number":127},{"file":"std/shading.stet","number":169},{"file":"site/src/picture/layer.stet","number":26},{"file":"site/src/picture/survey.stet","number":114},{"file":"site/src/picture/map.stet","number":34},{"file":"site/src/picture/map.stet","number":29}],"flow":"next","traits":[],"vectors":[]},{"name":"subtract","text":"let v115 = v111 - v106;","lines":[{"file":"std/shading.stet","number":127},{"file":"std/shading.stet","number":169},{"file":"site/src/picture/layer.stet","number":26},{"file":"site/src/picture/survey.stet","number":114},{"file":"site/src/picture/map.stet","number":34},{"file":"site/src/picture/map.stet","number":29}],"flow":"next","traits":[],"vectors":[]},{"name":"subtract","text":"let v116 = v112 - v107;","lines":[{"file":"std/shading.stet","number":127},{"file":"std/shading.stet","number":169},{"file":"site/src/picture/layer.stet","number":26},{"file":"site/src/picture/survey.stet","number":114},{"file":"site/src/picture/map.stet","number":34},{"file":"site/src/picture/map.stet","number":29}],"flow":"next","traits":[],"vectors":[]},{"name":"multiply","text":"let v117 = v113 * v98;","lines":[{"file":"std/shading.stet","number":127},{"file":"std/shading.stet","number":169},{"file":"site/src/picture/layer.stet","number":26},{"file":"site/src/picture/survey.stet","number":114},{"file":"site/src/picture/map.stet","number":34},{"file":"site/src/picture/map.stet","number":29}],"flow":"next","traits":[],"vectors":[]},{"name":"multiply","text":"let v118 = v114 * v98;","lines":[{"file":"std/shading.stet","number":127},{"file":"std/shading.stet","number":169},{"file":"site/src/picture/layer.stet","number":26},{"file":"site/src/picture/survey.stet","number":114},{"file":"site/src/picture/map.stet","number":34},{"file":"site/src/picture/map.stet","number":29}],"flow":"next","traits":[],"vectors":[]},{"name":"multiply","text":"let v119 = v115 * v98;","lines":[{"file":"std/shading.stet","number":127},{"file":"std/shading.stet","number":169},{"file":"site/src/picture/layer.stet","number":26},{"file":"site/src/picture/survey.stet","number":114},{"file":"site/src/picture/map.stet","number":34},{"file":"site/src/picture/map.stet","number":29}],"flow":"next","traits":[],"vectors":[]},{"name":"multiply","text":"let v120 = v116 * v98;","lines":[{"file":"std/shading.stet","number":127},{"file":"std/shading.stet","number":169},{"file":"site/src/picture/layer.stet","number":26},{"file":"site/src/picture/survey.stet","number":114},{"file":"site/src/picture/map.stet","number":34},{"file":"site/src/picture/map.stet","number":29}],"flow":"next","traits":[],"vectors":[]},{"name":"add","text":"let v121 = v104 + v117;","lines":[{"file":"std/shading.stet","number":127},{"file":"std/shading.stet","number":169},{"file":"site/src/picture/layer.stet","number":26},{"file":"site/src/picture/survey.stet","number":114},{"file":"site/src/picture/map.stet","number":34},{"file":"site/src/picture/map.stet","number":29}],"flow":"next","traits":[],"vectors":[]},{"name":"add","text":"let v122 = v105 + v118;","lines":[{"file":"std/shading.stet","number":127},{"file":"std/shading.stet","number":169},{"file":"site/src/picture/layer.stet","number":26},{"file":"site/src/picture/survey.stet","number":114},{"file":"site/src/picture/map.stet","number":34},{"file":"site/src/picture/map.stet","number":29}],"flow":"next","traits":[],"vectors":[]},{"name":"add","text":"let v123 = v106 + v119;","lines":[{"file":"std/shading.stet","number":127},{"file":"std/shading.stet","number":169},{"file":"site/src/picture/layer.stet","number":26},{"file":"site/src/picture/survey.stet","number":114},{"file":"site/src/picture/map.stet","number":34},{"file":"site/src/picture/map.stet","number":29}],"flow":"next","traits":[],"vectors":[]},{"name":"add","text":"let v124 = v107 + v120;","lines":[{"file":"std/shading.stet","number":127},{"file":"std/shading.stet","number":169},{"file":"site/src/picture/layer.stet","number":26},{"file":"site/src/picture/survey.stet","number":114},{"file":"site/src/picture/map.stet","number":34},{"file":"site/src/picture/map.stet","number":29}],"flow":"next","traits":[],"vectors":[]},{"name":"page.sample","text":"let k11 = textureSampleLevel(b1, b1_s, vec2f(v96, v101), 0f); let v126 = k11[0]; let v127 = k11[1]; let v128 = k11[2]; let v129 = k11[3];","lines":[{"file":"site/src/picture/layer.stet","number":27},{"file":"site/src/picture/survey.stet","number":114},{"file":"site/src/picture/map.stet","number":34},{"file":"site/src/picture/map.stet","number":29}],"flow":"next","traits":[],"vectors":[]},{"name":"page.sample","text":"let k12 = textureSampleLevel(b1, b1_s, vec2f(v97, v101), 0f); let v131 = k12[0]; let v132 = k12[1]; let v133 = k12[2]; let v134 = k12[3];","lines":[{"file":"site/src/picture/layer.stet","number":27},{"file":"site/src/picture/survey.stet","number":114},{"file":"site/src/picture/map.stet","number":34},{"file":"site/src/picture/map.stet","number":29}],"flow":"next","traits":[],"vectors":[]},{"name":"subtract","text":"let v135 = v131 - v126;","lines":[{"file":"std/shading.stet","number":127},{"file":"std/shading.stet","number":169},{"file":"site/src/picture/layer.stet","number":27},{"file":"site/src/picture/survey.stet","number":114},{"file":"site/src/picture/map.stet","number":34},{"file":"site/src/picture/map.stet","number":29}],"flow":"next","traits":[],"vectors":[]},{"name":"subtract","text":"let v136 = v132 - v127;","lines":[{"file":"std/shading.stet","number":127},{"file":"std/shading.stet","number":169},{"file":"site/src/picture/layer.stet","number":27},{"file":"site/src/picture/survey.stet","number":114},{"file":"site/src/picture/map.stet","number":34},{"file":"site/src/picture/map.stet","number":29}],"flow":"next","traits":[],"vectors":[]},{"name":"subtract","text":"let v137 = v133 - v128;","lines":[{"file":"std/shading.stet","number":127},{"file":"std/shading.stet","number":169},{"file":"site/src/picture/layer.stet","number":27},{"file":"site/src/picture/survey.stet","number":114},{"file":"site/src/picture/map.stet","number":34},{"file":"site/src/picture/map.stet","number":29}],"flow":"next","traits":[],"vectors":[]},{"name":"subtract","text":"let v138 = v134 - v129;","lines":[{"file":"std/shading.stet","number":127},{"file":"std/shading.stet","number":169},{"file":"site/src/picture/layer.stet","number":27},{"file":"site/src/picture/survey.stet","number":114},{"file":"site/src/picture/map.stet","number":34},{"file":"site/src/picture/map.stet","number":29}],"flow":"next","traits":[],"vectors":[]},{"name":"multiply","text":"let v139 = v135 * v98;","lines":[{"file":"std/shading.stet","number":127},{"file":"std/shading.stet","number":169},{"file":"site/src/picture/layer.stet","number":27},{"file":"site/src/picture/survey.stet","number":114},{"file":"site/src/picture/map.stet","number":34},{"file":"site/src/picture/map.stet","number":29}],"flow":"next","traits":[],"vectors":[]},{"name":"multiply","text":"let v140 = v136 * v98;","lines":[{"file":"std/shading.stet","number":127},{"file":"std/shading.stet","number":169},{"file":"site/src/picture/layer.stet","number":27},{"file":"site/src/picture/survey.stet","number":114},{"file":"site/src/picture/map.stet","number":34},{"file":"site/src/picture/map.stet","number":29}],"flow":"next","traits":[],"vectors":[]},{"name":"multiply","text":"let v141 = v137 * v98;","lines":[{"file":"std/shading.stet","number":127},{"file":"std/shading.stet","number":169},{"file":"site/src/picture/layer.stet","number":27},{"file":"site/src/picture/survey.stet","number":114},{"file":"site/src/picture/map.stet","number":34},{"file":"site/src/picture/map.stet","number":29}],"flow":"next","traits":[],"vectors":[]},{"name":"multiply","text":"let v142 = v138 * v98;","lines":[{"file":"std/shading.stet","number":127},{"file":"std/shading.stet","number":169},{"file":"site/src/picture/layer.stet","number":27},{"file":"site/src/picture/survey.stet","number":114},{"file":"site/src/picture/map.stet","number":34},{"file":"site/src/picture/map.stet","number":29}],"flow":"next","traits":[],"vectors":[]},{"name":"add","text":"let v143 = v126 + v139;","lines":[{"file":"std/shading.stet","number":127},{"file":"std/shading.stet","number":169},{"file":"site/src/picture/layer.stet","number":27},{"file":"site/src/picture/survey.stet","number":114},{"file":"site/src/picture/map.stet","number":34},{"file":"site/src/picture/map.stet","number":29}],"flow":"next","traits":[],"vectors":[]},{"name":"add","text":"let v144 = v127 + v140;","lines":[{"file":"std/shading.stet","number":127},{"file":"std/shading.stet","number":169},{"file":"site/src/picture/layer.stet","number":27},{"file":"site/src/picture/survey.stet","number":114},{"file":"site/src/picture/map.stet","number":34},{"file":"site/src/picture/map.stet","number":29}],"flow":"next","traits":[],"vectors":[]},{"name":"add","text":"let v145 = v128 + v141;","lines":[{"file":"std/shading.stet","number":127},{"file":"std/shading.stet","number":169},{"file":"site/src/picture/layer.stet","number":27},{"file":"site/src/picture/survey.stet","number":114},{"file":"site/src/picture/map.stet","number":34},{"file":"site/src/picture/map.stet","number":29}],"flow":"next","traits":[],"vectors":[]},{"name":"add","text":"let v146 = v129 + v142;","lines":[{"file":"std/shading.stet","number":127},{"file":"std/shading.stet","number":169},{"file":"site/src/picture/layer.stet","number":27},{"file":"site/src/picture/survey.stet","number":114},{"file":"site/src/picture/map.stet","number":34},{"file":"site/src/picture/map.stet","number":29}],"flow":"next","traits":[],"vectors":[]},{"name":"subtract","text":"let v147 = v143 - v121;","lines":[{"file":"std/shading.stet","number":127},{"file":"std/shading.stet","number":169},{"file":"site/src/picture/layer.stet","number":28},{"file":"site/src/picture/survey.stet","number":114},{"file":"site/src/picture/map.stet","number":34},{"file":"site/src/picture/map.stet","number":29}],"flow":"next","traits":[],"vectors":[]},{"name":"subtract","text":"let v148 = v144 - v122;","lines":[{"file":"std/shading.stet","number":127},{"file":"std/shading.stet","number":169},{"file":"site/src/picture/layer.stet","number":28},{"file":"site/src/picture/survey.stet","number":114},{"file":"site/src/picture/map.stet","number":34},{"file":"site/src/picture/map.stet","number":29}],"flow":"next","traits":[],"vectors":[]},{"name":"subtract","text":"let v149 = v145 - v123;","lines":[{"file":"std/shading.stet","number":127},{"file":"std/shading.stet","number":169},{"file":"site/src/picture/layer.stet","number":28},{"file":"site/src/picture/survey.stet","number":114},{"file":"site/src/picture/map.stet","number":34},{"file":"site/src/picture/map.stet","number":29}],"flow":"next","traits":[],"vectors":[]},{"name":"subtract","text":"let v150 = v146 - v124;","lines":[{"file":"std/shading.stet","number":127},{"file":"std/shading.stet","number":169},{"file":"site/src/picture/layer.stet","number":28},{"file":"site/src/picture/survey.stet","number":114},{"file":"site/src/picture/map.stet","number":34},{"file":"site/src/picture/map.stet","number":29}],"flow":"next","traits":[],"vectors":[]},{"name":"multiply","text":"let v151 = v147 * v102;","lines":[{"file":"std/shading.stet","number":127},{"file":"std/shading.stet","number":169},{"file":"site/src/picture/layer.stet","number":28},{"file":"site/src/picture/survey.stet","number":114},{"file":"site/src/picture/map.stet","number":34},{"file":"site/src/picture/map.stet","number":29}],"flow":"next","traits":[],"vectors":[]},{"name":"multiply","text":"let v152 = v148 * v102;","lines":[{"file":"std/shading.stet","number":127},{"file":"std/shading.stet","number":169},{"file":"site/src/picture/layer.stet","number":28},{"file":"site/src/picture/survey.stet","number":114},{"file":"site/src/picture/map.stet","number":34},{"file":"site/src/picture/map.stet","number":29}],"flow":"next","traits":[],"vectors":[]},{"name":"multiply","text":"let v153 = v149 * v102;","lines":[{"file":"std/shading.stet","number":127},{"file":"std/shading.stet","number":169},{"file":"site/src/picture/layer.stet","number":28},{"file":"site/src/picture/survey.stet","number":114},{"file":"site/src/picture/map.stet","number":34},{"file":"site/src/picture/map.stet","number":29}],"flow":"next","traits":[],"vectors":[]},{"name":"multiply","text":"let v154 = v150 * v102;","lines":[{"file":"std/shading.stet","number":127},{"file":"std/shading.stet","number":169},{"file":"site/src/picture/layer.stet","number":28},{"file":"site/src/picture/survey.stet","number":114},{"file":"site/src/picture/map.stet","number":34},{"file":"site/src/picture/map.stet","number":29}],"flow":"next","traits":[],"vectors":[]},{"name":"add","text":"let v155 = v121 + v151;","lines":[{"file":"std/shading.stet","number":127},{"file":"std/shading.stet","number":169},{"file":"site/src/picture/layer.stet","number":28},{"file":"site/src/picture/survey.stet","number":114},{"file":"site/src/picture/map.stet","number":34},{"file":"site/src/picture/map.stet","number":29}],"flow":"next","traits":[],"vectors":[]},{"name":"add","text":"let v156 = v122 + v152;","lines":[{"file":"std/shading.stet","number":127},{"file":"std/shading.stet","number":169},{"file":"site/src/picture/layer.stet","number":28},{"file":"site/src/picture/survey.stet","number":114},{"file":"site/src/picture/map.stet","number":34},{"file":"site/src/picture/map.stet","number":29}],"flow":"next","traits":[],"vectors":[]},{"name":"add","text":"let v157 = v123 + v153;","lines":[{"file":"std/shading.stet","number":127},{"file":"std/shading.stet","number":169},{"file":"site/src/picture/layer.stet","number":28},{"file":"site/src/picture/survey.stet","number":114},{"file":"site/src/picture/map.stet","number":34},{"file":"site/src/picture/map.stet","number":29}],"flow":"next","traits":[],"vectors":[]},{"name":"add","text":"let v158 = v124 + v154;","lines":[{"file":"std/shading.stet","number":127},{"file":"std/shading.stet","number":169},{"file":"site/src/picture/layer.stet","number":28},{"file":"site/src/picture/survey.stet","number":114},{"file":"site/src/picture/map.stet","number":34},{"file":"site/src/picture/map.stet","number":29}],"flow":"next","traits":[],"vectors":[]},{"name":"call","text":"let k13 = f7_taps(v29); let v160 = k13[0]; let v161 = k13[1]; let v162 = k13[2];","lines":[{"file":"site/src/picture/layer.stet","number":25},{"file":"site/src/picture/survey.stet","number":115},{"file":"site/src/picture/map.stet","number":34},{"file":"site/src/picture/map.stet","number":29}],"flow":"next","callee":"taps","traits":[],"vectors":[]},{"name":"call","text":"let k14 = f7_taps(v30); let v164 = k14[0]; let v165 = k14[1]; let v166 = k14[2];","lines":[{"file":"site/src/picture/layer.stet","number":25},{"file":"site/src/picture/survey.stet","number":115},{"file":"site/src/picture/map.stet","number":34},{"file":"site/src/picture/map.stet","number":29}],"flow":"next","callee":"taps","traits":[],"vectors":[]},{"name":"page.sample","text":"let k15 = textureSampleLevel(b2, b2_s, vec2f(v160, v164), 0f); let v168 = k15[0]; let v169 = k15[1]; let v170 = k15[2]; let v171 = k15[3];","lines":[{"file":"site/src/picture/layer.stet","number":26},{"file":"site/src/picture/survey.stet","number":115},{"file":"site/src/picture/map.stet","number":34},{"file":"site/src/picture/map.stet","number":29}],"flow":"next","traits":[],"vectors":[]},{"name":"page.sample","text":"let k16 = textureSampleLevel(b2, b2_s, vec2f(v161, v164), 0f); let v173 = k16[0]; let v174 = k16[1]; let v175 = k16[2]; let v176 = k16[3];","lines":[{"file":"site/src/picture/layer.stet","number":26},{"file":"site/src/picture/survey.stet","number":115},{"file":"site/src/picture/map.stet","number":34},{"file":"site/src/picture/map.stet","number":29}],"flow":"next","traits":[],"vectors":[]},{"name":"subtract","text":"let v177 = v173 - v168;","lines":[{"file":"std/shading.stet","number":127},{"file":"std/shading.stet","number":169},{"file":"site/src/picture/layer.stet","number":26},{"file":"site/src/picture/survey.stet","number":115},{"file":"site/src/picture/map.stet","number":34},{"file":"site/src/picture/map.stet","number":29}],"flow":"next","traits":[],"vectors":[]},{"name":"subtract","text":"let v178 = v174 - v169;","lines":[{"file":"std/shading.stet","number":127},{"file":"std/shading.stet","number":169},{"file":"site/src/picture/layer.stet","number":26},{"file":"site/src/picture/survey.stet","number":115},{"file":"site/src/picture/map.stet","number":34},{"file":"site/src/picture/map.stet","number":29}],"flow":"next","traits":[],"vectors":[]},{"name":"subtract","text":"let v179 = v175 - v170;","lines":[{"file":"std/shading.stet","number":127},{"file":"std/shading.stet","number":169},{"file":"site/src/picture/layer.stet","number":26},{"file":"site/src/picture/survey.stet","number":115},{"file":"site/src/picture/map.stet","number":34},{"file":"site/src/picture/map.stet","number":29}],"flow":"next","traits":[],"vectors":[]},{"name":"subtract","text":"let v180 = v176 - v171;","lines":[{"file":"std/shading.stet","number":127},{"file":"std/shading.stet","number":169},{"file":"site/src/picture/layer.stet","number":26},{"file":"site/src/picture/survey.stet","number":115},{"file":"site/src/picture/map.stet","number":34},{"file":"site/src/picture/map.stet","number":29}],"flow":"next","traits":[],"vectors":[]},{"name":"multiply","text":"let v181 = v177 * v162;","lines":[{"file":"std/shading.stet","number":127},{"file":"std/shading.stet","number":169},{"file":"site/src/picture/layer.stet","number":26},{"file":"site/src/picture/survey.stet","number":115},{"file":"site/src/picture/map.stet","number":34},{"file":"site/src/picture/map.stet","number":29}],"flow":"next","traits":[],"vectors":[]},{"name":"multiply","text":"let v182 = v178 * v162;","lines":[{"file":"std/shading.stet","number":127},{"file":"std/shading.stet","number":169},{"file":"site/src/picture/layer.stet","number":26},{"file":"site/src/picture/survey.stet","number":115},{"file":"site/src/picture/map.stet","number":34},{"file":"site/src/picture/map.stet","number":29}],"flow":"next","traits":[],"vectors":[]},{"name":"multiply","text":"let v183 = v179 * v162;","lines":[{"file":"std/shading.stet","number":127},{"file":"std/shading.stet","number":169},{"file":"site/src/picture/layer.stet","number":26},{"file":"site/src/picture/survey.stet","number":115},{"file":"site/src/picture/map.stet","number":34},{"file":"site/src/picture/map.stet","number":29}],"flow":"next","traits":[],"vectors":[]},{"name":"multiply","text":"let v184 = v180 * v162;","lines":[{"file":"std/shading.stet","number":127},{"file":"std/shading.stet","number":169},{"file":"site/src/picture/layer.stet","number":26},{"file":"site/src/picture/survey.stet","number":115},{"file":"site/src/picture/map.stet","number":34},{"file":"site/src/picture/map.stet","number":29}],"flow":"next","traits":[],"vectors":[]},{"name":"add","text":"let v185 = v168 + v181;","lines":[{"file":"std/shading.stet","number":127},{"file":"std/shading.stet","number":169},{"file":"site/src/picture/layer.stet","number":26},{"file":"site/src/picture/survey.stet","number":115},{"file":"site/src/picture/map.stet","number":34},{"file":"site/src/picture/map.stet","number":29}],"flow":"next","traits":[],"vectors":[]},{"name":"add","text":"let v186 = v169 + v182;","lines":[{"file":"std/shading.stet","number":127},{"file":"std/shading.stet","number":169},{"file":"site/src/picture/layer.stet","number":26},{"file":"site/src/picture/survey.stet","number":115},{"file":"site/src/picture/map.stet","number":34},{"file":"site/src/picture/map.stet","number":29}],"flow":"next","traits":[],"vectors":[]},{"name":"add","text":"let v187 = v170 + v183;","lines":[{"file":"std/shading.stet","number":127},{"file":"std/shading.stet","number":169},{"file":"site/src/picture/layer.stet","number":26},{"file":"site/src/picture/survey.stet","number":115},{"file":"site/src/picture/map.stet","number":34},{"file":"site/src/picture/map.stet","number":29}],"flow":"next","traits":[],"vectors":[]},{"name":"add","text":"let v188 = v171 + v184;","lines":[{"file":"std/shading.stet","number":127},{"file":"std/shading.stet","number":169},{"file":"site/src/picture/layer.stet","number":26},{"file":"site/src/picture/survey.stet","number":115},{"file":"site/src/picture/map.stet","number":34},{"file":"site/src/picture/map.stet","number":29}],"flow":"next","traits":[],"vectors":[]},{"name":"page.sample","text":"let k17 = textureSampleLevel(b2, b2_s, vec2f(v160, v165), 0f); let v190 = k17[0]; let v191 = k17[1]; let v192 = k17[2]; let v193 = k17[3];","lines":[{"file":"site/src/picture/layer.stet","number":27},{"file":"site/src/picture/survey.stet","number":115},{"file":"site/src/picture/map.stet","number":34},{"file":"site/src/picture/map.stet","number":29}],"flow":"next","traits":[],"vectors":[]},{"name":"page.sample","text":"let k18 = textureSampleLevel(b2, b2_s, vec2f(v161, v165), 0f); let v195 = k18[0]; let v196 = k18[1]; let v197 = k18[2]; let v198 = k18[3];","lines":[{"file":"site/src/picture/layer.stet","number":27},{"file":"site/src/picture/survey.stet","number":115},{"file":"site/src/picture/map.stet","number":34},{"file":"site/src/picture/map.stet","number":29}],"flow":"next","traits":[],"vectors":[]},{"name":"subtract","text":"let v199 = v195 - v190;","lines":[{"file":"std/shading.stet","number":127},{"file":"std/shading.stet","number":169},{"file":"site/src/picture/layer.stet","number":27},{"file":"site/src/picture/survey.stet","number":115},{"file":"site/src/picture/map.stet","number":34},{"file":"site/src/picture/map.stet","number":29}],"flow":"next","traits":[],"vectors":[]},{"name":"subtract","text":"let v200 = v196 - v191;","lines":[{"file":"std/shading.stet","number":127},{"file":"std/shading.stet","number":169},{"file":"site/src/picture/layer.stet","number":27},{"file":"site/src/picture/survey.stet","number":115},{"file":"site/src/picture/map.stet","number":34},{"file":"site/src/picture/map.stet","number":29}],"flow":"next","traits":[],"vectors":[]},{"name":"subtract","text":"let v201 = v197 - v192;","lines":[{"file":"std/shading.stet","number":127},{"file":"std/shading.stet","number":169},{"file":"site/src/picture/layer.stet","number":27},{"file":"site/src/picture/survey.stet","number":115},{"file":"site/src/picture/map.stet","number":34},{"file":"site/src/picture/map.stet","number":29}],"flow":"next","traits":[],"vectors":[]},{"name":"subtract","text":"let v202 = v198 - v193;","lines":[{"file":"std/shading.stet","number":127},{"file":"std/shading.stet","number":169},{"file":"site/src/picture/layer.stet","number":27},{"file":"site/src/picture/survey.stet","number":115},{"file":"site/src/picture/map.stet","number":34},{"file":"site/src/picture/map.stet","number":29}],"flow":"next","traits":[],"vectors":[]},{"name":"multiply","text":"let v203 = v199 * v162;","lines":[{"file":"std/shading.stet","number":127},{"file":"std/shading.stet","number":169},{"file":"site/src/picture/layer.stet","number":27},{"file":"site/src/picture/survey.stet","number":115},{"file":"site/src/picture/map.stet","number":34},{"file":"site/src/picture/map.stet","number":29}],"flow":"next","traits":[],"vectors":[]},{"name":"multiply","text":"let v204 = v200 * v162;","lines":[{"file":"std/shading.stet","number":127},{"file":"std/shading.stet","number":169},{"file":"site/src/picture/layer.stet","number":27},{"file":"site/src/picture/survey.stet","number":115},{"file":"site/src/picture/map.stet","number":34},{"file":"site/src/picture/map.stet","number":29}],"flow":"next","traits":[],"vectors":[]},{"name":"multiply","text":"let v205 = v201 * v162;","lines":[{"file":"std/shading.stet","number":127},{"file":"std/shading.stet","number":169},{"file":"site/src/picture/layer.stet","number":27},{"file":"site/src/picture/survey.stet","number":115},{"file":"site/src/picture/map.stet","number":34},{"file":"site/src/picture/map.stet","number":29}],"flow":"next","traits":[],"vectors":[]},{"name":"multiply","text":"let v206 = v202 * v162;","lines":[{"file":"std/shading.stet","number":127},{"file":"std/shading.stet","number":169},{"file":"site/src/picture/layer.stet","number":27},{"file":"site/src/picture/survey.stet","number":115},{"file":"site/src/picture/map.stet","number":34},{"file":"site/src/picture/map.stet","number":29}],"flow":"next","traits":[],"vectors":[]},{"name":"add","text":"let v207 = v190 + v203;","lines":[{"file":"std/shading.stet","number":127},{"file":"std/shading.stet","number":169},{"file":"site/src/picture/layer.stet","number":27},{"file":"site/src/picture/survey.stet","number":115},{"file":"site/src/picture/map.stet","number":34},{"file":"site/src/picture/map.stet","number":29}],"flow":"next","traits":[],"vectors":[]},{"name":"add","text":"let v208 = v191 + v204;","lines":[{"file":"std/shading.stet","number":127},{"file":"std/shading.stet","number":169},{"file":"site/src/picture/layer.stet","number":27},{"file":"site/src/picture/survey.stet","number":115},{"file":"site/src/picture/map.stet","number":34},{"file":"site/src/picture/map.stet","number":29}],"flow":"next","traits":[],"vectors":[]},{"name":"add","text":"let v209 = v192 + v205;","lines":[{"file":"std/shading.stet","number":127},{"file":"std/shading.stet","number":169},{"file":"site/src/picture/layer.stet","number":27},{"file":"site/src/picture/survey.stet","number":115},{"file":"site/src/picture/map.stet","number":34},{"file":"site/src/picture/map.stet","number":29}],"flow":"next","traits":[],"vectors":[]},{"name":"add","text":"let v210 = v193 + v206;","lines":[{"file":"std/shading.stet","number":127},{"file":"std/shading.stet","number":169},{"file":"site/src/picture/layer.stet","number":27},{"file":"site/src/picture/survey.stet","number":115},{"file":"site/src/picture/map.stet","number":34},{"file":"site/src/picture/map.stet","number":29}],"flow":"next","traits":[],"vectors":[]},{"name":"subtract","text":"let v211 = v207 - v185;","lines":[{"file":"std/shading.stet","number":127},{"file":"std/shading.stet","number":169},{"file":"site/src/picture/layer.stet","number":28},{"file":"site/src/picture/survey.stet","number":115},{"file":"site/src/picture/map.stet","number":34},{"file":"site/src/picture/map.stet","number":29}],"flow":"next","traits":[],"vectors":[]},{"name":"subtract","text":"let v212 = v208 - v186;","lines":[{"file":"std/shading.stet","number":127},{"file":"std/shading.stet","number":169},{"file":"site/src/picture/layer.stet","number":28},{"file":"site/src/picture/survey.stet","number":115},{"file":"site/src/picture/map.stet","number":34},{"file":"site/src/picture/map.stet","number":29}],"flow":"next","traits":[],"vectors":[]},{"name":"subtract","text":"let v213 = v209 - v187;","lines":[{"file":"std/shading.stet","number":127},{"file":"std/shading.stet","number":169},{"file":"site/src/picture/layer.stet","number":28},{"file":"site/src/picture/survey.stet","number":115},{"file":"site/src/picture/map.stet","number":34},{"file":"site/src/picture/map.stet","number":29}],"flow":"next","traits":[],"vectors":[]},{"name":"subtract","text":"let v214 = v210 - v188;","lines":[{"file":"std/shading.stet","number":127},{"file":"std/shading.stet","number":169},{"file":"site/src/picture/layer.stet","number":28},{"file":"site/src/picture/survey.stet","number":115},{"file":"site/src/picture/map.stet","number":34},{"file":"site/src/picture/map.stet","number":29}],"flow":"next","traits":[],"vectors":[]},{"name":"multiply","text":"let v215 = v211 * v166;","lines":[{"file":"std/shading.stet","number":127},{"file":"std/shading.stet","number":169},{"file":"site/src/picture/layer.stet","number":28},{"file":"site/src/picture/survey.stet","number":115},{"file":"site/src/picture/map.stet","number":34},{"file":"site/src/picture/map.stet","number":29}],"flow":"next","traits":[],"vectors":[]},{"name":"multiply","text":"let v216 = v212 * v166;","lines":[{"file":"std/shading.stet","number":127},{"file":"std/shading.stet","number":169},{"file":"site/src/picture/layer.stet","number":28},{"file":"site/src/picture/survey.stet","number":115},{"file":"site/src/picture/map.stet","number":34},{"file":"site/src/picture/map.stet","number":29}],"flow":"next","traits":[],"vectors":[]},{"name":"multiply","text":"let v217 = v213 * v166;","lines":[{"file":"std/shading.stet","number":127},{"file":"std/shading.stet","number":169},{"file":"site/src/picture/layer.stet","number":28},{"file":"site/src/picture/survey.stet","number":115},{"file":"site/src/picture/map.stet","number":34},{"file":"site/src/picture/map.stet","number":29}],"flow":"next","traits":[],"vectors":[]},{"name":"multiply","text":"let v218 = v214 * v166;","lines":[{"file":"std/shading.stet","number":127},{"file":"std/shading.stet","number":169},{"file":"site/src/picture/layer.stet","number":28},{"file":"site/src/picture/survey.stet","number":115},{"file":"site/src/picture/map.stet","number":34},{"file":"site/src/picture/map.stet","number":29}],"flow":"next","traits":[],"vectors":[]},{"name":"add","text":"let v219 = v185 + v215;","lines":[{"file":"std/shading.stet","number":127},{"file":"std/shading.stet","number":169},{"file":"site/src/picture/layer.stet","number":28},{"file":"site/src/picture/survey.stet","number":115},{"file":"site/src/picture/map.stet","number":34},{"file":"site/src/picture/map.stet","number":29}],"flow":"next","traits":[],"vectors":[]},{"name":"add","text":"let v220 = v186 + v216;","lines":[{"file":"std/shading.stet","number":127},{"file":"std/shading.stet","number":169},{"file":"site/src/picture/layer.stet","number":28},{"file":"site/src/picture/survey.stet","number":115},{"file":"site/src/picture/map.stet","number":34},{"file":"site/src/picture/map.stet","number":29}],"flow":"next","traits":[],"vectors":[]},{"name":"add","text":"let v221 = v187 + v217;","lines":[{"file":"std/shading.stet","number":127},{"file":"std/shading.stet","number":169},{"file":"site/src/picture/layer.stet","number":28},{"file":"site/src/picture/survey.stet","number":115},{"file":"site/src/picture/map.stet","number":34},{"file":"site/src/picture/map.stet","number":29}],"flow":"next","traits":[],"vectors":[]},{"name":"add","text":"let v222 = v188 + v218;","lines":[{"file":"std/shading.stet","number":127},{"file":"std/shading.stet","number":169},{"file":"site/src/picture/layer.stet","number":28},{"file":"site/src/picture/survey.stet","number":115},{"file":"site/src/picture/map.stet","number":34},{"file":"site/src/picture/map.stet","number":29}],"flow":"next","traits":[],"vectors":[]},{"name":"call","text":"let k19 = f7_taps(v29); let v224 = k19[0]; let v225 = k19[1]; let v226 = k19[2];","lines":[{"file":"site/src/picture/layer.stet","number":25},{"file":"site/src/picture/survey.stet","number":115},{"file":"site/src/picture/map.stet","number":34},{"file":"site/src/picture/map.stet","number":29}],"flow":"next","callee":"taps","traits":[],"vectors":[]},{"name":"call","text":"let k20 = f7_taps(v30); let v228 = k20[0]; let v229 = k20[1]; let v230 = k20[2];","lines":[{"file":"site/src/picture/layer.stet","number":25},{"file":"site/src/picture/survey.stet","number":115},{"file":"site/src/picture/map.stet","number":34},{"file":"site/src/picture/map.stet","number":29}],"flow":"next","callee":"taps","traits":[],"vectors":[]},{"name":"page.sample","text":"let k21 = textureSampleLevel(b3, b3_s, vec2f(v224, v228), 0f); let v232 = k21[0]; let v233 = k21[1];","lines":[{"file":"site/src/picture/layer.stet","number":26},{"file":"site/src/picture/survey.stet","number":115},{"file":"site/src/picture/map.stet","number":34},{"file":"site/src/picture/map.stet","number":29}],"flow":"next","traits":[],"vectors":[]},{"name":"page.sample","text":"let k22 = textureSampleLevel(b3, b3_s, vec2f(v225, v228), 0f); let v237 = k22[0]; let v238 = k22[1];","lines":[{"file":"site/src/picture/layer.stet","number":26},{"file":"site/src/picture/survey.stet","number":115},{"file":"site/src/picture/map.stet","number":34},{"file":"site/src/picture/map.stet","number":29}],"flow":"next","traits":[],"vectors":[]},{"name":"subtract","text":"let v241 = v237 - v232;","lines":[{"file":"std/shading.stet","number":127},{"file":"std/shading.stet","number":169},{"file":"site/src/picture/layer.stet","number":26},{"file":"site/src/picture/survey.stet","number":115},{"file":"site/src/picture/map.stet","number":34},{"file":"site/src/picture/map.stet","number":29}],"flow":"next","traits":[],"vectors":[]},{"name":"subtract","text":"let v242 = v238 - v233;","lines":[{"file":"std/shading.stet","number":127},{"file":"std/shading.stet","number":169},{"file":"site/src/picture/layer.stet","number":26},{"file":"site/src/picture/survey.stet","number":115},{"file":"site/src/picture/map.stet","number":34},{"file":"site/src/picture/map.stet","number":29}],"flow":"next","traits":[],"vectors":[]},{"name":"multiply","text":"let v243 = v241 * v226;","lines":[{"file":"std/shading.stet","number":127},{"file":"std/shading.stet","number":169},{"file":"site/src/picture/layer.stet","number":26},{"file":"site/src/picture/survey.stet","number":115},{"file":"site/src/picture/map.stet","number":34},{"file":"site/src/picture/map.stet","number":29}],"flow":"next","traits":[],"vectors":[]},{"name":"multiply","text":"let v244 = v242 * v226;","lines":[{"file":"std/shading.stet","number":127},{"file":"std/shading.stet","number":169},{"file":"site/src/picture/layer.stet","number":26},{"file":"site/src/picture/survey.stet","number":115},{"file":"site/src/picture/map.stet","number":34},{"file":"site/src/picture/map.stet","number":29}],"flow":"next","traits":[],"vectors":[]},{"name":"add","text":"let v245 = v232 + v243;","lines":[{"file":"std/shading.stet","number":127},{"file":"std/shading.stet","number":169},{"file":"site/src/picture/layer.stet","number":26},{"file":"site/src/picture/survey.stet","number":115},{"file":"site/src/picture/map.stet","number":34},{"file":"site/src/picture/map.stet","number":29}],"flow":"next","traits":[],"vectors":[]},{"name":"add","text":"let v246 = v233 + v244;","lines":[{"file":"std/shading.stet","number":127},{"file":"std/shading.stet","number":169},{"file":"site/src/picture/layer.stet","number":26},{"file":"site/src/picture/survey.stet","number":115},{"file":"site/src/picture/map.stet","number":34},{"file":"site/src/picture/map.stet","number":29}],"flow":"next","traits":[],"vectors":[]},{"name":"page.sample","text":"let k23 = textureSampleLevel(b3, b3_s, vec2f(v224, v229), 0f); let v248 = k23[0]; let v249 = k23[1];","lines":[{"file":"site/src/picture/layer.stet","number":27},{"file":"site/src/picture/survey.stet","number":115},{"file":"site/src/picture/map.stet","number":34},{"file":"site/src/picture/map.stet","number":29}],"flow":"next","traits":[],"vectors":[]},{"name":"page.sample","text":"let k24 = textureSampleLevel(b3, b3_s, vec2f(v225, v229), 0f); let v253 = k24[0]; let v254 = k24[1];","lines":[{"file":"site/src/picture/layer.stet","number":27},{"file":"site/src/picture/survey.stet","number":115},{"file":"site/src/picture/map.stet","number":34},{"file":"site/src/picture/map.stet","number":29}],"flow":"next","traits":[],"vectors":[]},{"name":"subtract","text":"let v257 = v253 - v248;","lines":[{"file":"std/shading.stet","number":127},{"file":"std/shading.stet","number":169},{"file":"site/src/picture/layer.stet","number":27},{"file":"site/src/picture/survey.stet","number":115},{"file":"site/src/picture/map.stet","number":34},{"file":"site/src/picture/map.stet","number":29}],"flow":"next","traits":[],"vectors":[]},{"name":"subtract","text":"let v258 = v254 - v249;","lines":[{"file":"std/shading.stet","number":127},{"file":"std/shading.stet","number":169},{"file":"site/src/picture/layer.stet","number":27},{"file":"site/src/picture/survey.stet","number":115},{"file":"site/src/picture/map.stet","number":34},{"file":"site/src/picture/map.stet","number":29}],"flow":"next","traits":[],"vectors":[]},{"name":"multiply","text":"let v259 = v257 * v226;","lines":[{"file":"std/shading.stet","number":127},{"file":"std/shading.stet","number":169},{"file":"site/src/picture/layer.stet","number":27},{"file":"site/src/picture/survey.stet","number":115},{"file":"site/src/picture/map.stet","number":34},{"file":"site/src/picture/map.stet","number":29}],"flow":"next","traits":[],"vectors":[]},{"name":"multiply","text":"let v260 = v258 * v226;","lines":[{"file":"std/shading.stet","number":127},{"file":"std/shading.stet","number":169},{"file":"site/src/picture/layer.stet","number":27},{"file":"site/src/picture/survey.stet","number":115},{"file":"site/src/picture/map.stet","number":34},{"file":"site/src/picture/map.stet","number":29}],"flow":"next","traits":[],"vectors":[]},{"name":"add","text":"let v261 = v248 + v259;","lines":[{"file":"std/shading.stet","number":127},{"file":"std/shading.stet","number":169},{"file":"site/src/picture/layer.stet","number":27},{"file":"site/src/picture/survey.stet","number":115},{"file":"site/src/picture/map.stet","number":34},{"file":"site/src/picture/map.stet","number":29}],"flow":"next","traits":[],"vectors":[]},{"name":"add","text":"let v262 = v249 + v260;","lines":[{"file":"std/shading.stet","number":127},{"file":"std/shading.stet","number":169},{"file":"site/src/picture/layer.stet","number":27},{"file":"site/src/picture/survey.stet","number":115},{"file":"site/src/picture/map.stet","number":34},{"file":"site/src/picture/map.stet","number":29}],"flow":"next","traits":[],"vectors":[]},{"name":"subtract","text":"let v263 = v261 - v245;","lines":[{"file":"std/shading.stet","number":127},{"file":"std/shading.stet","number":169},{"file":"site/src/picture/layer.stet","number":28},{"file":"site/src/picture/survey.stet","number":115},{"file":"site/src/picture/map.stet","number":34},{"file":"site/src/picture/map.stet","number":29}],"flow":"next","traits":[],"vectors":[]},{"name":"subtract","text":"let v264 = v262 - v246;","lines":[{"file":"std/shading.stet","number":127},{"file":"std/shading.stet","number":169},{"file":"site/src/picture/layer.stet","number":28},{"file":"site/src/picture/survey.stet","number":115},{"file":"site/src/picture/map.stet","number":34},{"file":"site/src/picture/map.stet","number":29}],"flow":"next","traits":[],"vectors":[]},{"name":"multiply","text":"let v265 = v263 * v230;","lines":[{"file":"std/shading.stet","number":127},{"file":"std/shading.stet","number":169},{"file":"site/src/picture/layer.stet","number":28},{"file":"site/src/picture/survey.stet","number":115},{"file":"site/src/picture/map.stet","number":34},{"file":"site/src/picture/map.stet","number":29}],"flow":"next","traits":[],"vectors":[]},{"name":"multiply","text":"let v266 = v264 * v230;","lines":[{"file":"std/shading.stet","number":127},{"file":"std/shading.stet","number":169},{"file":"site/src/picture/layer.stet","number":28},{"file":"site/src/picture/survey.stet","number":115},{"file":"site/src/picture/map.stet","number":34},{"file":"site/src/picture/map.stet","number":29}],"flow":"next","traits":[],"vectors":[]},{"name":"add","text":"let v267 = v245 + v265;","lines":[{"file":"std/shading.stet","number":127},{"file":"std/shading.stet","number":169},{"file":"site/src/picture/layer.stet","number":28},{"file":"site/src/picture/survey.stet","number":115},{"file":"site/src/picture/map.stet","number":34},{"file":"site/src/picture/map.stet","number":29}],"flow":"next","traits":[],"vectors":[]},{"name":"add","text":"let v268 = v246 + v266;","lines":[{"file":"std/shading.stet","number":127},{"file":"std/shading.stet","number":169},{"file":"site/src/picture/layer.stet","number":28},{"file":"site/src/picture/survey.stet","number":115},{"file":"site/src/picture/map.stet","number":34},{"file":"site/src/picture/map.stet","number":29}],"flow":"next","traits":[],"vectors":[]},{"name":"less","text":"let v269 = 0f < v91;","lines":[{"file":"site/src/picture/survey.stet","number":138},{"file":"site/src/picture/survey.stet","number":117},{"file":"site/src/picture/map.stet","number":34},{"file":"site/src/picture/map.stet","number":29}],"flow":"next","traits":[],"vectors":[]},{"name":"less","text":"let v270 = v91 < 0f;","lines":[{"file":"site/src/picture/survey.stet","number":138},{"file":"site/src/picture/survey.stet","number":117},{"file":"site/src/picture/map.stet","number":34},{"file":"site/src/picture/map.stet","number":29}],"flow":"next","traits":[],"vectors":[]},{"name":"select","text":"let v271 = select(0f, (-1f), v270);","lines":[{"file":"site/src/picture/survey.stet","number":138},{"file":"site/src/picture/survey.stet","number":117},{"file":"site/src/picture/map.stet","number":34},{"file":"site/src/picture/map.stet","number":29}],"flow":"next","traits":[],"vectors":[]},{"name":"select","text":"let v272 = select(v271, 1f, v269);","lines":[{"file":"site/src/picture/survey.stet","number":138},{"file":"site/src/picture/survey.stet","number":117},{"file":"site/src/picture/map.stet","number":34},{"file":"site/src/picture/map.stet","number":29}],"flow":"next","traits":[],"vectors":[]},{"name":"absolute","text":"let v273 = abs(v91);","lines":[{"file":"std/shading.stet","number":38},{"file":"site/src/picture/survey.stet","number":138},{"file":"site/src/picture/survey.stet","number":117},{"file":"site/src/picture/map.stet","number":34},{"file":"site/src/picture/map.stet","number":29}],"flow":"next","traits":[],"vectors":[]},{"name":"F32.exp","text":"let v275 = exp(v273);","lines":[{"file":"site/src/picture/survey.stet","number":138},{"file":"site/src/picture/survey.stet","number":117},{"file":"site/src/picture/map.stet","number":34},{"file":"site/src/picture/map.stet","number":29}],"flow":"next","traits":[],"vectors":[]},{"name":"subtract","text":"let v276 = v275 - 1f;","lines":[{"file":"site/src/picture/survey.stet","number":138},{"file":"site/src/picture/survey.stet","number":117},{"file":"site/src/picture/map.stet","number":34},{"file":"site/src/picture/map.stet","number":29}],"flow":"next","traits":[],"vectors":[]},{"name":"multiply","text":"let v277 = v272 * v276;","lines":[{"file":"site/src/picture/survey.stet","number":138},{"file":"site/src/picture/survey.stet","number":117},{"file":"site/src/picture/map.stet","number":34},{"file":"site/src/picture/map.stet","number":29}],"flow":"next","traits":[],"vectors":[]},{"name":"multiply","text":"let v278 = v277 * 3f;","lines":[{"file":"site/src/picture/survey.stet","number":138},{"file":"site/src/picture/survey.stet","number":117},{"file":"site/src/picture/map.stet","number":34},{"file":"site/src/picture/map.stet","number":29}],"flow":"next","traits":[],"vectors":[]},{"name":"multiply","text":"let v279 = v29 * 1.1f;","lines":[{"file":"std/prelude/compiler_support.stet","number":352},{"file":"std/vectors.stet","number":22},{"file":"site/src/picture/ground.stet","number":18},{"file":"site/src/picture/map.stet","number":35},{"file":"site/src/picture/map.stet","number":29}],"flow":"next","traits":[],"vectors":[]},{"name":"multiply","text":"let v280 = v30 * 1.1f;","lines":[{"file":"std/prelude/compiler_support.stet","number":352},{"file":"std/vectors.stet","number":22},{"file":"site/src/picture/ground.stet","number":18},{"file":"site/src/picture/map.stet","number":35},{"file":"site/src/picture/map.stet","number":29}],"flow":"next","traits":[],"vectors":[]},{"name":"call","text":"let v282 = f6_mottle(v279, v280);","lines":[{"file":"site/src/picture/ground.stet","number":18},{"file":"site/src/picture/map.stet","number":35},{"file":"site/src/picture/map.stet","number":29}],"flow":"next","callee":"mottle","traits":[],"vectors":[]},{"name":"call","text":"let v284 = f4_smoothstep(3f, 0.5f, v278);","lines":[{"file":"site/src/picture/ground.stet","number":37},{"file":"site/src/picture/ground.stet","number":19},{"file":"site/src/picture/map.stet","number":35},{"file":"site/src/picture/map.stet","number":29}],"flow":"next","callee":"smoothstep","traits":[],"vectors":[]},{"name":"multiply","text":"let v285 = 0.52865297f * v284;","lines":[{"file":"std/shading.stet","number":121},{"file":"std/shading.stet","number":164},{"file":"site/src/picture/ground.stet","number":37},{"file":"site/src/picture/ground.stet","number":19},{"file":"site/src/picture/map.stet","number":35},{"file":"site/src/picture/map.stet","number":29}],"flow":"next","traits":[],"vectors":[]},{"name":"multiply","text":"let v286 = 0.48353332f * v284;","lines":[{"file":"std/shading.stet","number":121},{"file":"std/shading.stet","number":164},{"file":"site/src/picture/ground.stet","number":37},{"file":"site/src/picture/ground.stet","number":19},{"file":"site/src/picture/map.stet","number":35},{"file":"site/src/picture/map.stet","number":29}],"flow":"next","traits":[],"vectors":[]},{"name":"multiply","text":"let v287 = 0.2965036f * v284;","lines":[{"file":"std/shading.stet","number":121},{"file":"std/shading.stet","number":164},{"file":"site/src/picture/ground.stet","number":37},{"file":"site/src/picture/ground.stet","number":19},{"file":"site/src/picture/map.stet","number":35},{"file":"site/src/picture/map.stet","number":29}],"flow":"next","traits":[],"vectors":[]},{"name":"add","text":"let v288 = 0.095307484f + v285;","lines":[{"file":"std/shading.stet","number":121},{"file":"std/shading.stet","number":164},{"file":"site/src/picture/ground.stet","number":37},{"file":"site/src/picture/ground.stet","number":19},{"file":"site/src/picture/map.stet","number":35},{"file":"site/src/picture/map.stet","number":29}],"flow":"next","traits":[],"vectors":[]},{"name":"add","text":"let v289 = 0.06847818f + v286;","lines":[{"file":"std/shading.stet","number":121},{"file":"std/shading.stet","number":164},{"file":"site/src/picture/ground.stet","number":37},{"file":"site/src/picture/ground.stet","number":19},{"file":"site/src/picture/map.stet","number":35},{"file":"site/src/picture/map.stet","number":29}],"flow":"next","traits":[],"vectors":[]},{"name":"add","text":"let v290 = 0.06480328f + v287;","lines":[{"file":"std/shading.stet","number":121},{"file":"std/shading.stet","number":164},{"file":"site/src/picture/ground.stet","number":37},{"file":"site/src/picture/ground.stet","number":19},{"file":"site/src/picture/map.stet","number":35},{"file":"site/src/picture/map.stet","number":29}],"flow":"next","traits":[],"vectors":[]},{"name":"multiply","text":"let v291 = v282 * 0.3f;","lines":[{"file":"site/src/picture/ground.stet","number":38},{"file":"site/src/picture/ground.stet","number":19},{"file":"site/src/picture/map.stet","number":35},{"file":"site/src/picture/map.stet","number":29}],"flow":"next","traits":[],"vectors":[]},{"name":"add","text":"let v292 = 0.85f + v291;","lines":[{"file":"site/src/picture/ground.stet","number":38},{"file":"site/src/picture/ground.stet","number":19},{"file":"site/src/picture/map.stet","number":35},{"file":"site/src/picture/map.stet","number":29}],"flow":"next","traits":[],"vectors":[]},{"name":"multiply","text":"let v293 = 0.62396044f * v292;","lines":[{"file":"std/shading.stet","number":121},{"file":"site/src/picture/ground.stet","number":38},{"file":"site/src/picture/ground.stet","number":19},{"file":"site/src/picture/map.stet","number":35},{"file":"site/src/picture/map.stet","number":29}],"flow":"next","traits":[],"vectors":[]},{"name":"multiply","text":"let v294 = 0.56471163f * v292;","lines":[{"file":"std/shading.stet","number":121},{"file":"site/src/picture/ground.stet","number":38},{"file":"site/src/picture/ground.stet","number":19},{"file":"site/src/picture/map.stet","number":35},{"file":"site/src/picture/map.stet","number":29}],"flow":"next","traits":[],"vectors":[]},{"name":"multiply","text":"let v295 = 0.4341537f * v292;","lines":[{"file":"std/shading.stet","number":121},{"file":"site/src/picture/ground.stet","number":38},{"file":"site/src/picture/ground.stet","number":19},{"file":"site/src/picture/map.stet","number":35},{"file":"site/src/picture/map.stet","number":29}],"flow":"next","traits":[],"vectors":[]},{"name":"multiply","text":"let v296 = v282 * 0.8f;","lines":[{"file":"site/src/picture/ground.stet","number":38},{"file":"site/src/picture/ground.stet","number":19},{"file":"site/src/picture/map.stet","number":35},{"file":"site/src/picture/map.stet","number":29}],"flow":"next","traits":[],"vectors":[]},{"name":"add","text":"let v297 = 0.6f + v296;","lines":[{"file":"site/src/picture/ground.stet","number":38},{"file":"site/src/picture/ground.stet","number":19},{"file":"site/src/picture/map.stet","number":35},{"file":"site/src/picture/map.stet","number":29}],"flow":"next","traits":[],"vectors":[]},{"name":"multiply","text":"let v298 = v288 * v297;","lines":[{"file":"std/shading.stet","number":121},{"file":"site/src/picture/ground.stet","number":38},{"file":"site/src/picture/ground.stet","number":19},{"file":"site/src/picture/map.stet","number":35},{"file":"site/src/picture/map.stet","number":29}],"flow":"next","traits":[],"vectors":[]},{"name":"multiply","text":"let v299 = v289 * v297;","lines":[{"file":"std/shading.stet","number":121},{"file":"site/src/picture/ground.stet","number":38},{"file":"site/src/picture/ground.stet","number":19},{"file":"site/src/picture/map.stet","number":35},{"file":"site/src/picture/map.stet","number":29}],"flow":"next","traits":[],"vectors":[]},{"name":"multiply","text":"let v300 = v290 * v297;","lines":[{"file":"std/shading.stet","number":121},{"file":"site/src/picture/ground.stet","number":38},{"file":"site/src/picture/ground.stet","number":19},{"file":"site/src/picture/map.stet","number":35},{"file":"site/src/picture/map.stet","number":29}],"flow":"next","traits":[],"vectors":[]},{"name":"subtract","text":"let v301 = v298 - v293;","lines":[{"file":"std/shading.stet","number":121},{"file":"std/shading.stet","number":164},{"file":"site/src/picture/ground.stet","number":38},{"file":"site/src/picture/ground.stet","number":19},{"file":"site/src/picture/map.stet","number":35},{"file":"site/src/picture/map.stet","number":29}],"flow":"next","traits":[],"vectors":[]},{"name":"subtract","text":"let v302 = v299 - v294;","lines":[{"file":"std/shading.stet","number":121},{"file":"std/shading.stet","number":164},{"file":"site/src/picture/ground.stet","number":38},{"file":"site/src/picture/ground.stet","number":19},{"file":"site/src/picture/map.stet","number":35},{"file":"site/src/picture/map.stet","number":29}],"flow":"next","traits":[],"vectors":[]},{"name":"subtract","text":"let v303 = v300 - v295;","lines":[{"file":"std/shading.stet","number":121},{"file":"std/shading.stet","number":164},{"file":"site/src/picture/ground.stet","number":38},{"file":"site/src/picture/ground.stet","number":19},{"file":"site/src/picture/map.stet","number":35},{"file":"site/src/picture/map.stet","number":29}],"flow":"next","traits":[],"vectors":[]},{"name":"multiply","text":"let v304 = v301 * v221;","lines":[{"file":"std/shading.stet","number":121},{"file":"std/shading.stet","number":164},{"file":"site/src/picture/ground.stet","number":38},{"file":"site/src/picture/ground.stet","number":19},{"file":"site/src/picture/map.stet","number":35},{"file":"site/src/picture/map.stet","number":29}],"flow":"next","traits":[],"vectors":[]},{"name":"multiply","text":"let v305 = v302 * v221;","lines":[{"file":"std/shading.stet","number":121},{"file":"std/shading.stet","number":164},{"file":"site/src/picture/ground.stet","number":38},{"file":"site/src/picture/ground.stet","number":19},{"file":"site/src/picture/map.stet","number":35},{"file":"site/src/picture/map.stet","number":29}],"flow":"next","traits":[],"vectors":[]},{"name":"multiply","text":"let v306 = v303 * v221;","lines":[{"file":"std/shading.stet","number":121},{"file":"std/shading.stet","number":164},{"file":"site/src/picture/ground.stet","number":38},{"file":"site/src/picture/ground.stet","number":19},{"file":"site/src/picture/map.stet","number":35},{"file":"site/src/picture/map.stet","number":29}],"flow":"next","traits":[],"vectors":[]},{"name":"add","text":"let v307 = v293 + v304;","lines":[{"file":"std/shading.stet","number":121},{"file":"std/shading.stet","number":164},{"file":"site/src/picture/ground.stet","number":38},{"file":"site/src/picture/ground.stet","number":19},{"file":"site/src/picture/map.stet","number":35},{"file":"site/src/picture/map.stet","number":29}],"flow":"next","traits":[],"vectors":[]},{"name":"add","text":"let v308 = v294 + v305;","lines":[{"file":"std/shading.stet","number":121},{"file":"std/shading.stet","number":164},{"file":"site/src/picture/ground.stet","number":38},{"file":"site/src/picture/ground.stet","number":19},{"file":"site/src/picture/map.stet","number":35},{"file":"site/src/picture/map.stet","number":29}],"flow":"next","traits":[],"vectors":[]},{"name":"add","text":"let v309 = v295 + v306;","lines":[{"file":"std/shading.stet","number":121},{"file":"std/shading.stet","number":164},{"file":"site/src/picture/ground.stet","number":38},{"file":"site/src/picture/ground.stet","number":19},{"file":"site/src/picture/map.stet","number":35},{"file":"site/src/picture/map.stet","number":29}],"flow":"next","traits":[],"vectors":[]},{"name":"multiply","text":"let v310 = 0.5209957f * v297;","lines":[{"file":"std/shading.stet","number":121},{"file":"site/src/picture/ground.stet","number":20},{"file":"site/src/picture/map.stet","number":35},{"file":"site/src/picture/map.stet","number":29}],"flow":"next","traits":[],"vectors":[]},{"name":"multiply","text":"let v311 = 0.39157256f * v297;","lines":[{"file":"std/shading.stet","number":121},{"file":"site/src/picture/ground.stet","number":20},{"file":"site/src/picture/map.stet","number":35},{"file":"site/src/picture/map.stet","number":29}],"flow":"next","traits":[],"vectors":[]},{"name":"multiply","text":"let v312 = 0.2462014f * v297;","lines":[{"file":"std/shading.stet","number":121},{"file":"site/src/picture/ground.stet","number":20},{"file":"site/src/picture/map.stet","number":35},{"file":"site/src/picture/map.stet","number":29}],"flow":"next","traits":[],"vectors":[]},{"name":"multiply","text":"let v313 = v220 * 0.7f;","lines":[{"file":"site/src/picture/ground.stet","number":20},{"file":"site/src/picture/map.stet","number":35},{"file":"site/src/picture/map.stet","number":29}],"flow":"next","traits":[],"vectors":[]},{"name":"subtract","text":"let v314 = 1f - v282;","lines":[{"file":"site/src/picture/ground.stet","number":20},{"file":"site/src/picture/map.stet","number":35},{"file":"site/src/picture/map.stet","number":29}],"flow":"next","traits":[],"vectors":[]},{"name":"call","text":"let v316 = f5_patches(v313, v314);","lines":[{"file":"site/src/picture/ground.stet","number":20},{"file":"site/src/picture/map.stet","number":35},{"file":"site/src/picture/map.stet","number":29}],"flow":"next","callee":"patches","traits":[],"vectors":[]},{"name":"subtract","text":"let v317 = v310 - v307;","lines":[{"file":"std/shading.stet","number":121},{"file":"std/shading.stet","number":164},{"file":"site/src/picture/ground.stet","number":19},{"file":"site/src/picture/map.stet","number":35},{"file":"site/src/picture/map.stet","number":29}],"flow":"next","traits":[],"vectors":[]},{"name":"subtract","text":"let v318 = v311 - v308;","lines":[{"file":"std/shading.stet","number":121},{"file":"std/shading.stet","number":164},{"file":"site/src/picture/ground.stet","number":19},{"file":"site/src/picture/map.stet","number":35},{"file":"site/src/picture/map.stet","number":29}],"flow":"next","traits":[],"vectors":[]},{"name":"subtract","text":"let v319 = v312 - v309;","lines":[{"file":"std/shading.stet","number":121},{"file":"std/shading.stet","number":164},{"file":"site/src/picture/ground.stet","number":19},{"file":"site/src/picture/map.stet","number":35},{"file":"site/src/picture/map.stet","number":29}],"flow":"next","traits":[],"vectors":[]},{"name":"multiply","text":"let v320 = v317 * v316;","lines":[{"file":"std/shading.stet","number":121},{"file":"std/shading.stet","number":164},{"file":"site/src/picture/ground.stet","number":19},{"file":"site/src/picture/map.stet","number":35},{"file":"site/src/picture/map.stet","number":29}],"flow":"next","traits":[],"vectors":[]},{"name":"multiply","text":"let v321 = v318 * v316;","lines":[{"file":"std/shading.stet","number":121},{"file":"std/shading.stet","number":164},{"file":"site/src/picture/ground.stet","number":19},{"file":"site/src/picture/map.stet","number":35},{"file":"site/src/picture/map.stet","number":29}],"flow":"next","traits":[],"vectors":[]},{"name":"multiply","text":"let v322 = v319 * v316;","lines":[{"file":"std/shading.stet","number":121},{"file":"std/shading.stet","number":164},{"file":"site/src/picture/ground.stet","number":19},{"file":"site/src/picture/map.stet","number":35},{"file":"site/src/picture/map.stet","number":29}],"flow":"next","traits":[],"vectors":[]},{"name":"add","text":"let v323 = v307 + v320;","lines":[{"file":"std/shading.stet","number":121},{"file":"std/shading.stet","number":164},{"file":"site/src/picture/ground.stet","number":19},{"file":"site/src/picture/map.stet","number":35},{"file":"site/src/picture/map.stet","number":29}],"flow":"next","traits":[],"vectors":[]},{"name":"add","text":"let v324 = v308 + v321;","lines":[{"file":"std/shading.stet","number":121},{"file":"std/shading.stet","number":164},{"file":"site/src/picture/ground.stet","number":19},{"file":"site/src/picture/map.stet","number":35},{"file":"site/src/picture/map.stet","number":29}],"flow":"next","traits":[],"vectors":[]},{"name":"add","text":"let v325 = v309 + v322;","lines":[{"file":"std/shading.stet","number":121},{"file":"std/shading.stet","number":164},{"file":"site/src/picture/ground.stet","number":19},{"file":"site/src/picture/map.stet","number":35},{"file":"site/src/picture/map.stet","number":29}],"flow":"next","traits":[],"vectors":[]},{"name":"multiply","text":"let v326 = v282 * 0.12f;","lines":[{"file":"site/src/picture/ground.stet","number":21},{"file":"site/src/picture/map.stet","number":35},{"file":"site/src/picture/map.stet","number":29}],"flow":"next","traits":[],"vectors":[]},{"name":"add","text":"let v327 = 0.93f + v326;","lines":[{"file":"site/src/picture/ground.stet","number":21},{"file":"site/src/picture/map.stet","number":35},{"file":"site/src/picture/map.stet","number":29}],"flow":"next","traits":[],"vectors":[]},{"name":"multiply","text":"let v328 = 0.9646863f * v327;","lines":[{"file":"std/shading.stet","number":121},{"file":"site/src/picture/ground.stet","number":21},{"file":"site/src/picture/map.stet","number":35},{"file":"site/src/picture/map.stet","number":29}],"flow":"next","traits":[],"vectors":[]},{"name":"multiply","text":"let v329 = 0.87962234f * v327;","lines":[{"file":"std/shading.stet","number":121},{"file":"site/src/picture/ground.stet","number":21},{"file":"site/src/picture/map.stet","number":35},{"file":"site/src/picture/map.stet","number":29}],"flow":"next","traits":[],"vectors":[]},{"name":"multiply","text":"let v330 = 0.6724432f * v327;","lines":[{"file":"std/shading.stet","number":121},{"file":"site/src/picture/ground.stet","number":21},{"file":"site/src/picture/map.stet","number":35},{"file":"site/src/picture/map.stet","number":29}],"flow":"next","traits":[],"vectors":[]},{"name":"call","text":"let v332 = f4_smoothstep(0f, 0.9f, v219);","lines":[{"file":"site/src/picture/ground.stet","number":21},{"file":"site/src/picture/map.stet","number":35},{"file":"site/src/picture/map.stet","number":29}],"flow":"next","callee":"smoothstep","traits":[],"vectors":[]},{"name":"subtract","text":"let v333 = v328 - v323;","lines":[{"file":"std/shading.stet","number":121},{"file":"std/shading.stet","number":164},{"file":"site/src/picture/ground.stet","number":19},{"file":"site/src/picture/map.stet","number":35},{"file":"site/src/picture/map.stet","number":29}],"flow":"next","traits":[],"vectors":[]},{"name":"subtract","text":"let v334 = v329 - v324;","lines":[{"file":"std/shading.stet","number":121},{"file":"std/shading.stet","number":164},{"file":"site/src/picture/ground.stet","number":19},{"file":"site/src/picture/map.stet","number":35},{"file":"site/src/picture/map.stet","number":29}],"flow":"next","traits":[],"vectors":[]},{"name":"subtract","text":"let v335 = v330 - v325;","lines":[{"file":"std/shading.stet","number":121},{"file":"std/shading.stet","number":164},{"file":"site/src/picture/ground.stet","number":19},{"file":"site/src/picture/map.stet","number":35},{"file":"site/src/picture/map.stet","number":29}],"flow":"next","traits":[],"vectors":[]},{"name":"multiply","text":"let v336 = v333 * v332;","lines":[{"file":"std/shading.stet","number":121},{"file":"std/shading.stet","number":164},{"file":"site/src/picture/ground.stet","number":19},{"file":"site/src/picture/map.stet","number":35},{"file":"site/src/picture/map.stet","number":29}],"flow":"next","traits":[],"vectors":[]},{"name":"multiply","text":"let v337 = v334 * v332;","lines":[{"file":"std/shading.stet","number":121},{"file":"std/shading.stet","number":164},{"file":"site/src/picture/ground.stet","number":19},{"file":"site/src/picture/map.stet","number":35},{"file":"site/src/picture/map.stet","number":29}],"flow":"next","traits":[],"vectors":[]},{"name":"multiply","text":"let v338 = v335 * v332;","lines":[{"file":"std/shading.stet","number":121},{"file":"std/shading.stet","number":164},{"file":"site/src/picture/ground.stet","number":19},{"file":"site/src/picture/map.stet","number":35},{"file":"site/src/picture/map.stet","number":29}],"flow":"next","traits":[],"vectors":[]},{"name":"add","text":"let v339 = v323 + v336;","lines":[{"file":"std/shading.stet","number":121},{"file":"std/shading.stet","number":164},{"file":"site/src/picture/ground.stet","number":19},{"file":"site/src/picture/map.stet","number":35},{"file":"site/src/picture/map.stet","number":29}],"flow":"next","traits":[],"vectors":[]},{"name":"add","text":"let v340 = v324 + v337;","lines":[{"file":"std/shading.stet","number":121},{"file":"std/shading.stet","number":164},{"file":"site/src/picture/ground.stet","number":19},{"file":"site/src/picture/map.stet","number":35},{"file":"site/src/picture/map.stet","number":29}],"flow":"next","traits":[],"vectors":[]},{"name":"add","text":"let v341 = v325 + v338;","lines":[{"file":"std/shading.stet","number":121},{"file":"std/shading.stet","number":164},{"file":"site/src/picture/ground.stet","number":19},{"file":"site/src/picture/map.stet","number":35},{"file":"site/src/picture/map.stet","number":29}],"flow":"next","traits":[],"vectors":[]},{"name":"less","text":"let v342 = 0f < v278;","lines":[{"file":"site/src/picture/ground.stet","number":22},{"file":"site/src/picture/map.stet","number":35},{"file":"site/src/picture/map.stet","number":29}],"flow":"next","traits":[],"vectors":[]},{"name":"branch","text":"unless v342","lines":[{"file":"site/src/picture/ground.stet","number":22},{"file":"site/src/picture/map.stet","number":35},{"file":"site/src/picture/map.stet","number":29}],"flow":{"branch":276},"traits":[],"vectors":[]},{"name":"multiply","text":"let v343 = v29 * 1.7f;","lines":[{"file":"std/prelude/compiler_support.stet","number":352},{"file":"std/vectors.stet","number":22},{"file":"site/src/picture/ground.stet","number":50},{"file":"site/src/picture/ground.stet","number":23},{"file":"site/src/picture/map.stet","number":35},{"file":"site/src/picture/map.stet","number":29}],"flow":"next","traits":[],"vectors":[]},{"name":"multiply","text":"let v344 = v30 * 1.7f;","lines":[{"file":"std/prelude/compiler_support.stet","number":352},{"file":"std/vectors.stet","number":22},{"file":"site/src/picture/ground.stet","number":50},{"file":"site/src/picture/ground.stet","number":23},{"file":"site/src/picture/map.stet","number":35},{"file":"site/src/picture/map.stet","number":29}],"flow":"next","traits":[],"vectors":[]},{"name":"call","text":"let v346 = f6_mottle(v343, v344);","lines":[{"file":"site/src/picture/ground.stet","number":50},{"file":"site/src/picture/ground.stet","number":23},{"file":"site/src/picture/map.stet","number":35},{"file":"site/src/picture/map.stet","number":29}],"flow":"next","callee":"mottle","traits":[],"vectors":[]},{"name":"subtract","text":"let v347 = v343 - 0.2f;","lines":[{"file":"std/prelude/compiler_support.stet","number":186},{"file":"std/vectors.stet","number":22},{"file":"site/src/picture/ground.stet","number":50},{"file":"site/src/picture/ground.stet","number":23},{"file":"site/src/picture/map.stet","number":35},{"file":"site/src/picture/map.stet","number":29}],"flow":"next","traits":[],"vectors":[]},{"name":"subtract","text":"let v348 = v344 - 0.2f;","lines":[{"file":"std/prelude/compiler_support.stet","number":186},{"file":"std/vectors.stet","number":22},{"file":"site/src/picture/ground.stet","number":50},{"file":"site/src/picture/ground.stet","number":23},{"file":"site/src/picture/map.stet","number":35},{"file":"site/src/picture/map.stet","number":29}],"flow":"next","traits":[],"vectors":[]},{"name":"call","text":"let v350 = f6_mottle(v347, v348);","lines":[{"file":"site/src/picture/ground.stet","number":50},{"file":"site/src/picture/ground.stet","number":23},{"file":"site/src/picture/map.stet","number":35},{"file":"site/src/picture/map.stet","number":29}],"flow":"next","callee":"mottle","traits":[],"vectors":[]},{"name":"subtract","text":"let v351 = v346 - v350;","lines":[{"file":"site/src/picture/ground.stet","number":50},{"file":"site/src/picture/ground.stet","number":23},{"file":"site/src/picture/map.stet","number":35},{"file":"site/src/picture/map.stet","number":29}],"flow":"next","traits":[],"vectors":[]},{"name":"call","text":"let v353 = f4_smoothstep(0f, 220f, v278);","lines":[{"file":"site/src/picture/ground.stet","number":51},{"file":"site/src/picture/ground.stet","number":23},{"file":"site/src/picture/map.stet","number":35},{"file":"site/src/picture/map.stet","number":29}],"flow":"next","callee":"smoothstep","traits":[],"vectors":[]},{"name":"multiply","text":"let v354 = v353 * 0.55f;","lines":[{"file":"site/src/picture/ground.stet","number":51},{"file":"site/src/picture/ground.stet","number":23},{"file":"site/src/picture/map.stet","number":35},{"file":"site/src/picture/map.stet","number":29}],"flow":"next","traits":[],"vectors":[]},{"name":"multiply","text":"let v355 = v29 * 0.2f;","lines":[{"file":"std/prelude/compiler_support.stet","number":352},{"file":"std/vectors.stet","number":22},{"file":"site/src/picture/ground.stet","number":51},{"file":"site/src/picture/ground.stet","number":23},{"file":"site/src/picture/map.stet","number":35},{"file":"site/src/picture/map.stet","number":29}],"flow":"next","traits":[],"vectors":[]},{"name":"multiply","text":"let v356 = v30 * 0.2f;","lines":[{"file":"std/prelude/compiler_support.stet","number":352},{"file":"std/vectors.stet","number":22},{"file":"site/src/picture/ground.stet","number":51},{"file":"site/src/picture/ground.stet","number":23},{"file":"site/src/picture/map.stet","number":35},{"file":"site/src/picture/map.stet","number":29}],"flow":"next","traits":[],"vectors":[]},{"name":"call","text":"let v358 = f2_noise(v355, v356);","lines":[{"file":"site/src/picture/ground.stet","number":51},{"file":"site/src/picture/ground.stet","number":23},{"file":"site/src/picture/map.stet","number":35},{"file":"site/src/picture/map.stet","number":29}],"flow":"next","callee":"noise","traits":[],"vectors":[]},{"name":"multiply","text":"let v359 = v358 * 0.5f;","lines":[{"file":"site/src/picture/ground.stet","number":51},{"file":"site/src/picture/ground.stet","number":23},{"file":"site/src/picture/map.stet","number":35},{"file":"site/src/picture/map.stet","number":29}],"flow":"next","traits":[],"vectors":[]},{"name":"add","text":"let v360 = v354 + v359;","lines":[{"file":"site/src/picture/ground.stet","number":51},{"file":"site/src/picture/ground.stet","number":23},{"file":"site/src/picture/map.stet","number":35},{"file":"site/src/picture/map.stet","number":29}],"flow":"next","traits":[],"vectors":[]},{"name":"multiply","text":"let v361 = v268 * 1.2f;","lines":[{"file":"site/src/picture/ground.stet","number":51},{"file":"site/src/picture/ground.stet","number":23},{"file":"site/src/picture/map.stet","number":35},{"file":"site/src/picture/map.stet","number":29}],"flow":"next","traits":[],"vectors":[]},{"name":"subtract","text":"let v362 = v360 - v361;","lines":[{"file":"site/src/picture/ground.stet","number":51},{"file":"site/src/picture/ground.stet","number":23},{"file":"site/src/picture/map.stet","number":35},{"file":"site/src/picture/map.stet","number":29}],"flow":"next","traits":[],"vectors":[]},{"name":"multiply","text":"let v363 = v282 * 0.4f;","lines":[{"file":"site/src/picture/ground.stet","number":52},{"file":"site/src/picture/ground.stet","number":23},{"file":"site/src/picture/map.stet","number":35},{"file":"site/src/picture/map.stet","number":29}],"flow":"next","traits":[],"vectors":[]},{"name":"add","text":"let v364 = v362 + v363;","lines":[{"file":"site/src/picture/ground.stet","number":52},{"file":"site/src/picture/ground.stet","number":23},{"file":"site/src/picture/map.stet","number":35},{"file":"site/src/picture/map.stet","number":29}],"flow":"next","traits":[],"vectors":[]},{"name":"subtract","text":"let v365 = v364 - 0.15f;","lines":[{"file":"site/src/picture/ground.stet","number":52},{"file":"site/src/picture/ground.stet","number":23},{"file":"site/src/picture/map.stet","number":35},{"file":"site/src/picture/map.stet","number":29}],"flow":"next","traits":[],"vectors":[]},{"name":"call","text":"let v367 = f1_saturate(v365);","lines":[{"file":"site/src/picture/ground.stet","number":52},{"file":"site/src/picture/ground.stet","number":23},{"file":"site/src/picture/map.stet","number":35},{"file":"site/src/picture/map.stet","number":29}],"flow":"next","callee":"saturate","traits":[],"vectors":[]},{"name":"multiply","text":"let v368 = 0.22541463f * v367;","lines":[{"file":"std/shading.stet","number":121},{"file":"std/shading.stet","number":164},{"file":"site/src/picture/ground.stet","number":52},{"file":"site/src/picture/ground.stet","number":23},{"file":"site/src/picture/map.stet","number":35},{"file":"site/src/picture/map.stet","number":29}],"flow":"next","traits":[],"vectors":[]},{"name":"multiply","text":"let v369 = 0.29574636f * v367;","lines":[{"file":"std/shading.stet","number":121},{"file":"std/shading.stet","number":164},{"file":"site/src/picture/ground.stet","number":52},{"file":"site/src/picture/ground.stet","number":23},{"file":"site/src/picture/map.stet","number":35},{"file":"site/src/picture/map.stet","number":29}],"flow":"next","traits":[],"vectors":[]},{"name":"multiply","text":"let v370 = 0.022584252f * v367;","lines":[{"file":"std/shading.stet","number":121},{"file":"std/shading.stet","number":164},{"file":"site/src/picture/ground.stet","number":52},{"file":"site/src/picture/ground.stet","number":23},{"file":"site/src/picture/map.stet","number":35},{"file":"site/src/picture/map.stet","number":29}],"flow":"next","traits":[],"vectors":[]},{"name":"add","text":"let v371 = 0.012983031f + v368;","lines":[{"file":"std/shading.stet","number":121},{"file":"std/shading.stet","number":164},{"file":"site/src/picture/ground.stet","number":52},{"file":"site/src/picture/ground.stet","number":23},{"file":"site/src/picture/map.stet","number":35},{"file":"site/src/picture/map.stet","number":29}],"flow":"next","traits":[],"vectors":[]},{"name":"add","text":"let v372 = 0.1221388f + v369;","lines":[{"file":"std/shading.stet","number":121},{"file":"std/shading.stet","number":164},{"file":"site/src/picture/ground.stet","number":52},{"file":"site/src/picture/ground.stet","number":23},{"file":"site/src/picture/map.stet","number":35},{"file":"site/src/picture/map.stet","number":29}],"flow":"next","traits":[],"vectors":[]},{"name":"add","text":"let v373 = 0.03189603f + v370;","lines":[{"file":"std/shading.stet","number":121},{"file":"std/shading.stet","number":164},{"file":"site/src/picture/ground.stet","number":52},{"file":"site/src/picture/ground.stet","number":23},{"file":"site/src/picture/map.stet","number":35},{"file":"site/src/picture/map.stet","number":29}],"flow":"next","traits":[],"vectors":[]},{"name":"multiply","text":"let v374 = v351 * 2.2f;","lines":[{"file":"site/src/picture/ground.stet","number":52},{"file":"site/src/picture/ground.stet","number":23},{"file":"site/src/picture/map.stet","number":35},{"file":"site/src/picture/map.stet","number":29}],"flow":"next","traits":[],"vectors":[]},{"name":"add","text":"let v375 = 1f + v374;","lines":[{"file":"site/src/picture/ground.stet","number":52},{"file":"site/src/picture/ground.stet","number":23},{"file":"site/src/picture/map.stet","number":35},{"file":"site/src/picture/map.stet","number":29}],"flow":"next","traits":[],"vectors":[]},{"name":"multiply","text":"let v376 = v371 * v375;","lines":[{"file":"std/shading.stet","number":121},{"file":"site/src/picture/ground.stet","number":52},{"file":"site/src/picture/ground.stet","number":23},{"file":"site/src/picture/map.stet","number":35},{"file":"site/src/picture/map.stet","number":29}],"flow":"next","traits":[],"vectors":[]},{"name":"multiply","text":"let v377 = v372 * v375;","lines":[{"file":"std/shading.stet","number":121},{"file":"site/src/picture/ground.stet","number":52},{"file":"site/src/picture/ground.stet","number":23},{"file":"site/src/picture/map.stet","number":35},{"file":"site/src/picture/map.stet","number":29}],"flow":"next","traits":[],"vectors":[]},{"name":"multiply","text":"let v378 = v373 * v375;","lines":[{"file":"std/shading.stet","number":121},{"file":"site/src/picture/ground.stet","number":52},{"file":"site/src/picture/ground.stet","number":23},{"file":"site/src/picture/map.stet","number":35},{"file":"site/src/picture/map.stet","number":29}],"flow":"next","traits":[],"vectors":[]},{"name":"multiply","text":"let v379 = v92 * v92;","lines":[{"file":"std/prelude/compiler_support.stet","number":352},{"file":"std/vectors.stet","number":99},{"file":"std/vectors.stet","number":119},{"file":"site/src/picture/ground.stet","number":53},{"file":"site/src/picture/ground.stet","number":23},{"file":"site/src/picture/map.stet","number":35},{"file":"site/src/picture/map.stet","number":29}],"flow":"next","traits":[],"vectors":[]},{"name":"multiply","text":"let v380 = v93 * v93;","lines":[{"file":"std/prelude/compiler_support.stet","number":352},{"file":"std/vectors.stet","number":99},{"file":"std/vectors.stet","number":119},{"file":"site/src/picture/ground.stet","number":53},{"file":"site/src/picture/ground.stet","number":23},{"file":"site/src/picture/map.stet","number":35},{"file":"site/src/picture/map.stet","number":29}],"flow":"next","traits":[],"vectors":[]},{"name":"add","text":"let v381 = v379 + v380;","lines":[{"file":"std/prelude/compiler_support.stet","number":185},{"file":"std/vectors.stet","number":99},{"file":"std/vectors.stet","number":119},{"file":"site/src/picture/ground.stet","number":53},{"file":"site/src/picture/ground.stet","number":23},{"file":"site/src/picture/map.stet","number":35},{"file":"site/src/picture/map.stet","number":29}],"flow":"next","traits":[],"vectors":[]},{"name":"square_root","text":"let v382 = sqrt(v381);","lines":[{"file":"std/prelude/compiler_support.stet","number":357},{"file":"std/vectors.stet","number":119},{"file":"site/src/picture/ground.stet","number":53},{"file":"site/src/picture/ground.stet","number":23},{"file":"site/src/picture/map.stet","number":35},{"file":"site/src/picture/map.stet","number":29}],"flow":"next","traits":[],"vectors":[]},{"name":"call","text":"let v384 = f4_smoothstep(0.3f, 0.6f, v382);","lines":[{"file":"site/src/picture/ground.stet","number":53},{"file":"site/src/picture/ground.stet","number":23},{"file":"site/src/picture/map.stet","number":35},{"file":"site/src/picture/map.stet","number":29}],"flow":"next","callee":"smoothstep","traits":[],"vectors":[]},{"name":"call","text":"let v386 = f4_smoothstep(0.5f, 2f, v278);","lines":[{"file":"site/src/picture/ground.stet","number":54},{"file":"site/src/picture/ground.stet","number":23},{"file":"site/src/picture/map.stet","number":35},{"file":"site/src/picture/map.stet","number":29}],"flow":"next","callee":"smoothstep","traits":[],"vectors":[]},{"name":"multiply","text":"let v387 = v267 * v386;","lines":[{"file":"site/src/picture/ground.stet","number":54},{"file":"site/src/picture/ground.stet","number":23},{"file":"site/src/picture/map.stet","number":35},{"file":"site/src/picture/map.stet","number":29}],"flow":"next","traits":[],"vectors":[]},{"name":"multiply","text":"let v388 = v384 * 0.6f;","lines":[{"file":"site/src/picture/ground.stet","number":54},{"file":"site/src/picture/ground.stet","number":23},{"file":"site/src/picture/map.stet","number":35},{"file":"site/src/picture/map.stet","number":29}],"flow":"next","traits":[],"vectors":[]},{"name":"subtract","text":"let v389 = 1f - v388;","lines":[{"file":"site/src/picture/ground.stet","number":54},{"file":"site/src/picture/ground.stet","number":23},{"file":"site/src/picture/map.stet","number":35},{"file":"site/src/picture/map.stet","number":29}],"flow":"next","traits":[],"vectors":[]},{"name":"multiply","text":"let v390 = v387 * v389;","lines":[{"file":"site/src/picture/ground.stet","number":54},{"file":"site/src/picture/ground.stet","number":23},{"file":"site/src/picture/map.stet","number":35},{"file":"site/src/picture/map.stet","number":29}],"flow":"next","traits":[],"vectors":[]},{"name":"call","text":"let v392 = f5_patches(v390, v282);","lines":[{"file":"site/src/picture/ground.stet","number":55},{"file":"site/src/picture/ground.stet","number":23},{"file":"site/src/picture/map.stet","number":35},{"file":"site/src/picture/map.stet","number":29}],"flow":"next","callee":"patches","traits":[],"vectors":[]},{"name":"subtract","text":"let v393 = v376 - v339;","lines":[{"file":"std/shading.stet","number":121},{"file":"std/shading.stet","number":164},{"file":"site/src/picture/ground.stet","number":55},{"file":"site/src/picture/ground.stet","number":23},{"file":"site/src/picture/map.stet","number":35},{"file":"site/src/picture/map.stet","number":29}],"flow":"next","traits":[],"vectors":[]},{"name":"subtract","text":"let v394 = v377 - v340;","lines":[{"file":"std/shading.stet","number":121},{"file":"std/shading.stet","number":164},{"file":"site/src/picture/ground.stet","number":55},{"file":"site/src/picture/ground.stet","number":23},{"file":"site/src/picture/map.stet","number":35},{"file":"site/src/picture/map.stet","number":29}],"flow":"next","traits":[],"vectors":[]},{"name":"subtract","text":"let v395 = v378 - v341;","lines":[{"file":"std/shading.stet","number":121},{"file":"std/shading.stet","number":164},{"file":"site/src/picture/ground.stet","number":55},{"file":"site/src/picture/ground.stet","number":23},{"file":"site/src/picture/map.stet","number":35},{"file":"site/src/picture/map.stet","number":29}],"flow":"next","traits":[],"vectors":[]},{"name":"multiply","text":"let v396 = v393 * v392;","lines":[{"file":"std/shading.stet","number":121},{"file":"std/shading.stet","number":164},{"file":"site/src/picture/ground.stet","number":55},{"file":"site/src/picture/ground.stet","number":23},{"file":"site/src/picture/map.stet","number":35},{"file":"site/src/picture/map.stet","number":29}],"flow":"next","traits":[],"vectors":[]},{"name":"multiply","text":"let v397 = v394 * v392;","lines":[{"file":"std/shading.stet","number":121},{"file":"std/shading.stet","number":164},{"file":"site/src/picture/ground.stet","number":55},{"file":"site/src/picture/ground.stet","number":23},{"file":"site/src/picture/map.stet","number":35},{"file":"site/src/picture/map.stet","number":29}],"flow":"next","traits":[],"vectors":[]},{"name":"multiply","text":"let v398 = v395 * v392;","lines":[{"file":"std/shading.stet","number":121},{"file":"std/shading.stet","number":164},{"file":"site/src/picture/ground.stet","number":55},{"file":"site/src/picture/ground.stet","number":23},{"file":"site/src/picture/map.stet","number":35},{"file":"site/src/picture/map.stet","number":29}],"flow":"next","traits":[],"vectors":[]},{"name":"add","text":"let v399 = v339 + v396;","lines":[{"file":"std/shading.stet","number":121},{"file":"std/shading.stet","number":164},{"file":"site/src/picture/ground.stet","number":55},{"file":"site/src/picture/ground.stet","number":23},{"file":"site/src/picture/map.stet","number":35},{"file":"site/src/picture/map.stet","number":29}],"flow":"next","traits":[],"vectors":[]},{"name":"add","text":"let v400 = v340 + v397;","lines":[{"file":"std/shading.stet","number":121},{"file":"std/shading.stet","number":164},{"file":"site/src/picture/ground.stet","number":55},{"file":"site/src/picture/ground.stet","number":23},{"file":"site/src/picture/map.stet","number":35},{"file":"site/src/picture/map.stet","number":29}],"flow":"next","traits":[],"vectors":[]},{"name":"add","text":"let v401 = v341 + v398;","lines":[{"file":"std/shading.stet","number":121},{"file":"std/shading.stet","number":164},{"file":"site/src/picture/ground.stet","number":55},{"file":"site/src/picture/ground.stet","number":23},{"file":"site/src/picture/map.stet","number":35},{"file":"site/src/picture/map.stet","number":29}],"flow":"next","traits":[],"vectors":[]},{"name":"jump","text":"","lines":[{"file":"site/src/picture/map.stet","number":35},{"file":"site/src/picture/map.stet","number":29}],"flow":{"jump":317},"traits":[],"vectors":[]},{"name":"multiply","text":"let v402 = v29 * 0.7f;","lines":[{"file":"std/prelude/compiler_support.stet","number":352},{"file":"std/vectors.stet","number":22},{"file":"site/src/picture/ground.stet","number":43},{"file":"site/src/picture/ground.stet","number":25},{"file":"site/src/picture/map.stet","number":35},{"file":"site/src/picture/map.stet","number":29}],"flow":"next","traits":[],"vectors":[]},{"name":"multiply","text":"let v403 = v30 * 0.7f;","lines":[{"file":"std/prelude/compiler_support.stet","number":352},{"file":"std/vectors.stet","number":22},{"file":"site/src/picture/ground.stet","number":43},{"file":"site/src/picture/ground.stet","number":25},{"file":"site/src/picture/map.stet","number":35},{"file":"site/src/picture/map.stet","number":29}],"flow":"next","traits":[],"vectors":[]},{"name":"multiply","text":"let v404 = v282 * 2f;","lines":[{"file":"site/src/picture/ground.stet","number":43},{"file":"site/src/picture/ground.stet","number":25},{"file":"site/src/picture/map.stet","number":35},{"file":"site/src/picture/map.stet","number":29}],"flow":"next","traits":[],"vectors":[]},{"name":"add","text":"let v405 = v402 + v404;","lines":[{"file":"std/prelude/compiler_support.stet","number":185},{"file":"std/vectors.stet","number":22},{"file":"site/src/picture/ground.stet","number":43},{"file":"site/src/picture/ground.stet","number":25},{"file":"site/src/picture/map.stet","number":35},{"file":"site/src/picture/map.stet","number":29}],"flow":"next","traits":[],"vectors":[]},{"name":"add","text":"let v406 = v403 + v404;","lines":[{"file":"std/prelude/compiler_support.stet","number":185},{"file":"std/vectors.stet","number":22},{"file":"site/src/picture/ground.stet","number":43},{"file":"site/src/picture/ground.stet","number":25},{"file":"site/src/picture/map.stet","number":35},{"file":"site/src/picture/map.stet","number":29}],"flow":"next","traits":[],"vectors":[]},{"name":"call","text":"let v408 = f2_noise(v405, v406);","lines":[{"file":"site/src/picture/ground.stet","number":43},{"file":"site/src/picture/ground.stet","number":25},{"file":"site/src/picture/map.stet","number":35},{"file":"site/src/picture/map.stet","number":29}],"flow":"next","callee":"noise","traits":[],"vectors":[]},{"name":"call","text":"let v410 = f4_smoothstep(0.35f, 0.65f, v408);","lines":[{"file":"site/src/picture/ground.stet","number":43},{"file":"site/src/picture/ground.stet","number":25},{"file":"site/src/picture/map.stet","number":35},{"file":"site/src/picture/map.stet","number":29}],"flow":"next","callee":"smoothstep","traits":[],"vectors":[]},{"name":"multiply","text":"let v411 = 0.22287387f * v410;","lines":[{"file":"std/shading.stet","number":121},{"file":"std/shading.stet","number":164},{"file":"site/src/picture/ground.stet","number":42},{"file":"site/src/picture/ground.stet","number":25},{"file":"site/src/picture/map.stet","number":35},{"file":"site/src/picture/map.stet","number":29}],"flow":"next","traits":[],"vectors":[]},{"name":"multiply","text":"let v412 = (-0.09212278f) * v410;","lines":[{"file":"std/shading.stet","number":121},{"file":"std/shading.stet","number":164},{"file":"site/src/picture/ground.stet","number":42},{"file":"site/src/picture/ground.stet","number":25},{"file":"site/src/picture/map.stet","number":35},{"file":"site/src/picture/map.stet","number":29}],"flow":"next","traits":[],"vectors":[]},{"name":"multiply","text":"let v413 = 0.13675296f * v410;","lines":[{"file":"std/shading.stet","number":121},{"file":"std/shading.stet","number":164},{"file":"site/src/picture/ground.stet","number":42},{"file":"site/src/picture/ground.stet","number":25},{"file":"site/src/picture/map.stet","number":35},{"file":"site/src/picture/map.stet","number":29}],"flow":"next","traits":[],"vectors":[]},{"name":"add","text":"let v414 = 0.5840785f + v411;","lines":[{"file":"std/shading.stet","number":121},{"file":"std/shading.stet","number":164},{"file":"site/src/picture/ground.stet","number":42},{"file":"site/src/picture/ground.stet","number":25},{"file":"site/src/picture/map.stet","number":35},{"file":"site/src/picture/map.stet","number":29}],"flow":"next","traits":[],"vectors":[]},{"name":"add","text":"let v415 = 0.25415218f + v412;","lines":[{"file":"std/shading.stet","number":121},{"file":"std/shading.stet","number":164},{"file":"site/src/picture/ground.stet","number":42},{"file":"site/src/picture/ground.stet","number":25},{"file":"site/src/picture/map.stet","number":35},{"file":"site/src/picture/map.stet","number":29}],"flow":"next","traits":[],"vectors":[]},{"name":"add","text":"let v416 = 0.06480328f + v413;","lines":[{"file":"std/shading.stet","number":121},{"file":"std/shading.stet","number":164},{"file":"site/src/picture/ground.stet","number":42},{"file":"site/src/picture/ground.stet","number":25},{"file":"site/src/picture/map.stet","number":35},{"file":"site/src/picture/map.stet","number":29}],"flow":"next","traits":[],"vectors":[]},{"name":"multiply","text":"let v417 = v29 * 2.7f;","lines":[{"file":"std/prelude/compiler_support.stet","number":352},{"file":"std/vectors.stet","number":22},{"file":"site/src/picture/ground.stet","number":44},{"file":"site/src/picture/ground.stet","number":25},{"file":"site/src/picture/map.stet","number":35},{"file":"site/src/picture/map.stet","number":29}],"flow":"next","traits":[],"vectors":[]},{"name":"multiply","text":"let v418 = v30 * 2.7f;","lines":[{"file":"std/prelude/compiler_support.stet","number":352},{"file":"std/vectors.stet","number":22},{"file":"site/src/picture/ground.stet","number":44},{"file":"site/src/picture/ground.stet","number":25},{"file":"site/src/picture/map.stet","number":35},{"file":"site/src/picture/map.stet","number":29}],"flow":"next","traits":[],"vectors":[]},{"name":"call","text":"let v420 = f6_mottle(v417, v418);","lines":[{"file":"site/src/picture/ground.stet","number":44},{"file":"site/src/picture/ground.stet","number":25},{"file":"site/src/picture/map.stet","number":35},{"file":"site/src/picture/map.stet","number":29}],"flow":"next","callee":"mottle","traits":[],"vectors":[]},{"name":"call","text":"let v422 = f4_smoothstep(0.45f, 0.8f, v420);","lines":[{"file":"site/src/picture/ground.stet","number":44},{"file":"site/src/picture/ground.stet","number":25},{"file":"site/src/picture/map.stet","number":35},{"file":"site/src/picture/map.stet","number":29}],"flow":"next","callee":"smoothstep","traits":[],"vectors":[]},{"name":"subtract","text":"let v423 = 0.10702311f - v414;","lines":[{"file":"std/shading.stet","number":121},{"file":"std/shading.stet","number":164},{"file":"site/src/picture/ground.stet","number":42},{"file":"site/src/picture/ground.stet","number":25},{"file":"site/src/picture/map.stet","number":35},{"file":"site/src/picture/map.stet","number":29}],"flow":"next","traits":[],"vectors":[]},{"name":"subtract","text":"let v424 = 0.06847818f - v415;","lines":[{"file":"std/shading.stet","number":121},{"file":"std/shading.stet","number":164},{"file":"site/src/picture/ground.stet","number":42},{"file":"site/src/picture/ground.stet","number":25},{"file":"site/src/picture/map.stet","number":35},{"file":"site/src/picture/map.stet","number":29}],"flow":"next","traits":[],"vectors":[]},{"name":"subtract","text":"let v425 = 0.08021983f - v416;","lines":[{"file":"std/shading.stet","number":121},{"file":"std/shading.stet","number":164},{"file":"site/src/picture/ground.stet","number":42},{"file":"site/src/picture/ground.stet","number":25},{"file":"site/src/picture/map.stet","number":35},{"file":"site/src/picture/map.stet","number":29}],"flow":"next","traits":[],"vectors":[]},{"name":"multiply","text":"let v426 = v423 * v422;","lines":[{"file":"std/shading.stet","number":121},{"file":"std/shading.stet","number":164},{"file":"site/src/picture/ground.stet","number":42},{"file":"site/src/picture/ground.stet","number":25},{"file":"site/src/picture/map.stet","number":35},{"file":"site/src/picture/map.stet","number":29}],"flow":"next","traits":[],"vectors":[]},{"name":"multiply","text":"let v427 = v424 * v422;","lines":[{"file":"std/shading.stet","number":121},{"file":"std/shading.stet","number":164},{"file":"site/src/picture/ground.stet","number":42},{"file":"site/src/picture/ground.stet","number":25},{"file":"site/src/picture/map.stet","number":35},{"file":"site/src/picture/map.stet","number":29}],"flow":"next","traits":[],"vectors":[]},{"name":"multiply","text":"let v428 = v425 * v422;","lines":[{"file":"std/shading.stet","number":121},{"file":"std/shading.stet","number":164},{"file":"site/src/picture/ground.stet","number":42},{"file":"site/src/picture/ground.stet","number":25},{"file":"site/src/picture/map.stet","number":35},{"file":"site/src/picture/map.stet","number":29}],"flow":"next","traits":[],"vectors":[]},{"name":"add","text":"let v429 = v414 + v426;","lines":[{"file":"std/shading.stet","number":121},{"file":"std/shading.stet","number":164},{"file":"site/src/picture/ground.stet","number":42},{"file":"site/src/picture/ground.stet","number":25},{"file":"site/src/picture/map.stet","number":35},{"file":"site/src/picture/map.stet","number":29}],"flow":"next","traits":[],"vectors":[]},{"name":"add","text":"let v430 = v415 + v427;","lines":[{"file":"std/shading.stet","number":121},{"file":"std/shading.stet","number":164},{"file":"site/src/picture/ground.stet","number":42},{"file":"site/src/picture/ground.stet","number":25},{"file":"site/src/picture/map.stet","number":35},{"file":"site/src/picture/map.stet","number":29}],"flow":"next","traits":[],"vectors":[]},{"name":"add","text":"let v431 = v416 + v428;","lines":[{"file":"std/shading.stet","number":121},{"file":"std/shading.stet","number":164},{"file":"site/src/picture/ground.stet","number":42},{"file":"site/src/picture/ground.stet","number":25},{"file":"site/src/picture/map.stet","number":35},{"file":"site/src/picture/map.stet","number":29}],"flow":"next","traits":[],"vectors":[]},{"name":"call","text":"let v433 = f4_smoothstep((-22f), (-4f), v278);","lines":[{"file":"site/src/picture/ground.stet","number":45},{"file":"site/src/picture/ground.stet","number":25},{"file":"site/src/picture/map.stet","number":35},{"file":"site/src/picture/map.stet","number":29}],"flow":"next","callee":"smoothstep","traits":[],"vectors":[]},{"name":"multiply","text":"let v434 = 3f * v433;","lines":[{"file":"site/src/picture/ground.stet","number":45},{"file":"site/src/picture/ground.stet","number":25},{"file":"site/src/picture/map.stet","number":35},{"file":"site/src/picture/map.stet","number":29}],"flow":"next","traits":[],"vectors":[]},{"name":"add","text":"let v435 = 0.6f + v434;","lines":[{"file":"site/src/picture/ground.stet","number":45},{"file":"site/src/picture/ground.stet","number":25},{"file":"site/src/picture/map.stet","number":35},{"file":"site/src/picture/map.stet","number":29}],"flow":"next","traits":[],"vectors":[]},{"name":"multiply","text":"let v436 = v222 * v435;","lines":[{"file":"site/src/picture/ground.stet","number":45},{"file":"site/src/picture/ground.stet","number":25},{"file":"site/src/picture/map.stet","number":35},{"file":"site/src/picture/map.stet","number":29}],"flow":"next","traits":[],"vectors":[]},{"name":"call","text":"let v438 = f5_patches(v436, v282);","lines":[{"file":"site/src/picture/ground.stet","number":45},{"file":"site/src/picture/ground.stet","number":25},{"file":"site/src/picture/map.stet","number":35},{"file":"site/src/picture/map.stet","number":29}],"flow":"next","callee":"patches","traits":[],"vectors":[]},{"name":"multiply","text":"let v439 = v438 * 0.9f;","lines":[{"file":"site/src/picture/ground.stet","number":45},{"file":"site/src/picture/ground.stet","number":25},{"file":"site/src/picture/map.stet","number":35},{"file":"site/src/picture/map.stet","number":29}],"flow":"next","traits":[],"vectors":[]},{"name":"subtract","text":"let v440 = v429 - v339;","lines":[{"file":"std/shading.stet","number":121},{"file":"std/shading.stet","number":164},{"file":"site/src/picture/ground.stet","number":45},{"file":"site/src/picture/ground.stet","number":25},{"file":"site/src/picture/map.stet","number":35},{"file":"site/src/picture/map.stet","number":29}],"flow":"next","traits":[],"vectors":[]},{"name":"subtract","text":"let v441 = v430 - v340;","lines":[{"file":"std/shading.stet","number":121},{"file":"std/shading.stet","number":164},{"file":"site/src/picture/ground.stet","number":45},{"file":"site/src/picture/ground.stet","number":25},{"file":"site/src/picture/map.stet","number":35},{"file":"site/src/picture/map.stet","number":29}],"flow":"next","traits":[],"vectors":[]},{"name":"subtract","text":"let v442 = v431 - v341;","lines":[{"file":"std/shading.stet","number":121},{"file":"std/shading.stet","number":164},{"file":"site/src/picture/ground.stet","number":45},{"file":"site/src/picture/ground.stet","number":25},{"file":"site/src/picture/map.stet","number":35},{"file":"site/src/picture/map.stet","number":29}],"flow":"next","traits":[],"vectors":[]},{"name":"multiply","text":"let v443 = v440 * v439;","lines":[{"file":"std/shading.stet","number":121},{"file":"std/shading.stet","number":164},{"file":"site/src/picture/ground.stet","number":45},{"file":"site/src/picture/ground.stet","number":25},{"file":"site/src/picture/map.stet","number":35},{"file":"site/src/picture/map.stet","number":29}],"flow":"next","traits":[],"vectors":[]},{"name":"multiply","text":"let v444 = v441 * v439;","lines":[{"file":"std/shading.stet","number":121},{"file":"std/shading.stet","number":164},{"file":"site/src/picture/ground.stet","number":45},{"file":"site/src/picture/ground.stet","number":25},{"file":"site/src/picture/map.stet","number":35},{"file":"site/src/picture/map.stet","number":29}],"flow":"next","traits":[],"vectors":[]},{"name":"multiply","text":"let v445 = v442 * v439;","lines":[{"file":"std/shading.stet","number":121},{"file":"std/shading.stet","number":164},{"file":"site/src/picture/ground.stet","number":45},{"file":"site/src/picture/ground.stet","number":25},{"file":"site/src/picture/map.stet","number":35},{"file":"site/src/picture/map.stet","number":29}],"flow":"next","traits":[],"vectors":[]},{"name":"add","text":"let v446 = v339 + v443;","lines":[{"file":"std/shading.stet","number":121},{"file":"std/shading.stet","number":164},{"file":"site/src/picture/ground.stet","number":45},{"file":"site/src/picture/ground.stet","number":25},{"file":"site/src/picture/map.stet","number":35},{"file":"site/src/picture/map.stet","number":29}],"flow":"next","traits":[],"vectors":[]},{"name":"add","text":"let v447 = v340 + v444;","lines":[{"file":"std/shading.stet","number":121},{"file":"std/shading.stet","number":164},{"file":"site/src/picture/ground.stet","number":45},{"file":"site/src/picture/ground.stet","number":25},{"file":"site/src/picture/map.stet","number":35},{"file":"site/src/picture/map.stet","number":29}],"flow":"next","traits":[],"vectors":[]},{"name":"add","text":"let v448 = v341 + v445;","lines":[{"file":"std/shading.stet","number":121},{"file":"std/shading.stet","number":164},{"file":"site/src/picture/ground.stet","number":45},{"file":"site/src/picture/ground.stet","number":25},{"file":"site/src/picture/map.stet","number":35},{"file":"site/src/picture/map.stet","number":29}],"flow":"next","traits":[],"vectors":[]},{"name":"call","text":"let v453 = f4_smoothstep((-45f), (-20f), v278);","lines":[{"file":"site/src/picture/ground.stet","number":60},{"file":"site/src/picture/ground.stet","number":28},{"file":"site/src/picture/map.stet","number":35},{"file":"site/src/picture/map.stet","number":29}],"flow":"next","callee":"smoothstep","traits":[],"vectors":[]},{"name":"multiply","text":"let v454 = 2f * v453;","lines":[{"file":"site/src/picture/ground.stet","number":60},{"file":"site/src/picture/ground.stet","number":28},{"file":"site/src/picture/map.stet","number":35},{"file":"site/src/picture/map.stet","number":29}],"flow":"next","traits":[],"vectors":[]},{"name":"add","text":"let v455 = 0.4f + v454;","lines":[{"file":"site/src/picture/ground.stet","number":60},{"file":"site/src/picture/ground.stet","number":28},{"file":"site/src/picture/map.stet","number":35},{"file":"site/src/picture/map.stet","number":29}],"flow":"next","traits":[],"vectors":[]},{"name":"call","text":"let v457 = f4_smoothstep((-1f), 3f, v278);","lines":[{"file":"site/src/picture/ground.stet","number":60},{"file":"site/src/picture/ground.stet","number":28},{"file":"site/src/picture/map.stet","number":35},{"file":"site/src/picture/map.stet","number":29}],"flow":"next","callee":"smoothstep","traits":[],"vectors":[]},{"name":"multiply","text":"let v458 = 2.5f * v457;","lines":[{"file":"site/src/picture/ground.stet","number":60},{"file":"site/src/picture/ground.stet","number":28},{"file":"site/src/picture/map.stet","number":35},{"file":"site/src/picture/map.stet","number":29}],"flow":"next","traits":[],"vectors":[]},{"name":"add","text":"let v459 = v455 + v458;","lines":[{"file":"site/src/picture/ground.stet","number":60},{"file":"site/src/picture/ground.stet","number":28},{"file":"site/src/picture/map.stet","number":35},{"file":"site/src/picture/map.stet","number":29}],"flow":"next","traits":[],"vectors":[]},{"name":"negate","text":"let v460 = -v92;","lines":[{"file":"site/src/picture/ground.stet","number":61},{"file":"site/src/picture/ground.stet","number":28},{"file":"site/src/picture/map.stet","number":35},{"file":"site/src/picture/map.stet","number":29}],"flow":"next","traits":[],"vectors":[]},{"name":"multiply","text":"let v461 = v460 * v459;","lines":[{"file":"site/src/picture/ground.stet","number":61},{"file":"site/src/picture/ground.stet","number":28},{"file":"site/src/picture/map.stet","number":35},{"file":"site/src/picture/map.stet","number":29}],"flow":"next","traits":[],"vectors":[]},{"name":"negate","text":"let v462 = -v93;","lines":[{"file":"site/src/picture/ground.stet","number":61},{"file":"site/src/picture/ground.stet","number":28},{"file":"site/src/picture/map.stet","number":35},{"file":"site/src/picture/map.stet","number":29}],"flow":"next","traits":[],"vectors":[]},{"name":"multiply","text":"let v463 = v462 * v459;","lines":[{"file":"site/src/picture/ground.stet","number":61},{"file":"site/src/picture/ground.stet","number":28},{"file":"site/src/picture/map.stet","number":35},{"file":"site/src/picture/map.stet","number":29}],"flow":"next","traits":[],"vectors":[]},{"name":"multiply","text":"let v464 = v461 * v461;","lines":[{"file":"std/prelude/compiler_support.stet","number":352},{"file":"std/vectors.stet","number":100},{"file":"std/vectors.stet","number":120},{"file":"std/vectors.stet","number":126},{"file":"std/vectors.stet","number":132},{"file":"site/src/picture/ground.stet","number":61},{"file":"site/src/picture/ground.stet","number":28},{"file":"site/src/picture/map.stet","number":35},{"file":"site/src/picture/map.stet","number":29}],"flow":"next","traits":[],"vectors":[]},{"name":"multiply","text":"let v465 = v463 * v463;","lines":[{"file":"std/prelude/compiler_support.stet","number":352},{"file":"std/vectors.stet","number":100},{"file":"std/vectors.stet","number":120},{"file":"std/vectors.stet","number":126},{"file":"std/vectors.stet","number":132},{"file":"site/src/picture/ground.stet","number":61},{"file":"site/src/picture/ground.stet","number":28},{"file":"site/src/picture/map.stet","number":35},{"file":"site/src/picture/map.stet","number":29}],"flow":"next","traits":[],"vectors":[]},{"name":"add","text":"let v466 = v464 + v465;","lines":[{"file":"std/prelude/compiler_support.stet","number":185},{"file":"std/vectors.stet","number":100},{"file":"std/vectors.stet","number":120},{"file":"std/vectors.stet","number":126},{"file":"std/vectors.stet","number":132},{"file":"site/src/picture/ground.stet","number":61},{"file":"site/src/picture/ground.stet","number":28},{"file":"site/src/picture/map.stet","number":35},{"file":"site/src/picture/map.stet","number":29}],"flow":"next","traits":[],"vectors":[]},{"name":"add","text":"let v467 = v466 + 1f;","lines":[{"file":"std/prelude/compiler_support.stet","number":185},{"file":"std/vectors.stet","number":100},{"file":"std/vectors.stet","number":120},{"file":"std/vectors.stet","number":126},{"file":"std/vectors.stet","number":132},{"file":"site/src/picture/ground.stet","number":61},{"file":"site/src/picture/ground.stet","number":28},{"file":"site/src/picture/map.stet","number":35},{"file":"site/src/picture/map.stet","number":29}],"flow":"next","traits":[],"vectors":[]},{"name":"page.inverse_root","text":"let v859 = inverseSqrt(v467);","lines":[{"file":"std/prelude/compiler_support.stet","number":355},{"file":"std/vectors.stet","number":142},{"file":"std/vectors.stet","number":126},{"file":"std/vectors.stet","number":132},{"file":"site/src/picture/ground.stet","number":61},{"file":"site/src/picture/ground.stet","number":28},{"file":"site/src/picture/map.stet","number":35},{"file":"site/src/picture/map.stet","number":29}],"flow":"next","traits":[],"vectors":[]},{"name":"equal","text":"let v470 = v859 == 0f;","lines":[{"file":"site/src/picture/ground.stet","number":61},{"file":"site/src/picture/ground.stet","number":28},{"file":"site/src/picture/map.stet","number":35},{"file":"site/src/picture/map.stet","number":29}],"flow":"next","traits":[],"vectors":[]},{"name":"F32.is_finite","text":"let v472 = is_finite_f32(v859);","lines":[{"file":"site/src/picture/ground.stet","number":61},{"file":"site/src/picture/ground.stet","number":28},{"file":"site/src/picture/map.stet","number":35},{"file":"site/src/picture/map.stet","number":29}],"flow":"next","traits":[],"vectors":[]},{"name":"multiply","text":"let v473 = v461 * v859;","lines":[{"file":"std/prelude/compiler_support.stet","number":352},{"file":"std/vectors.stet","number":96},{"file":"std/vectors.stet","number":126},{"file":"std/vectors.stet","number":132},{"file":"site/src/picture/ground.stet","number":61},{"file":"site/src/picture/ground.stet","number":28},{"file":"site/src/picture/map.stet","number":35},{"file":"site/src/picture/map.stet","number":29}],"flow":"next","traits":[],"vectors":[]},{"name":"multiply","text":"let v474 = v463 * v859;","lines":[{"file":"std/prelude/compiler_support.stet","number":352},{"file":"std/vectors.stet","number":96},{"file":"std/vectors.stet","number":126},{"file":"std/vectors.stet","number":132},{"file":"site/src/picture/ground.stet","number":61},{"file":"site/src/picture/ground.stet","number":28},{"file":"site/src/picture/map.stet","number":35},{"file":"site/src/picture/map.stet","number":29}],"flow":"next","traits":[],"vectors":[]},{"name":"bit_xor","text":"let v866 = v472 != true;","lines":[{"file":"std/prelude/compiler_support.stet","number":352},{"file":"std/vectors.stet","number":96},{"file":"std/vectors.stet","number":126},{"file":"std/vectors.stet","number":132},{"file":"site/src/picture/ground.stet","number":61},{"file":"site/src/picture/ground.stet","number":28},{"file":"site/src/picture/map.stet","number":35},{"file":"site/src/picture/map.stet","number":29}],"flow":"next","traits":[],"vectors":[]},{"name":"bit_or","text":"let v867 = bool(v470 | v866);","lines":[{"file":"std/prelude/compiler_support.stet","number":352},{"file":"std/vectors.stet","number":96},{"file":"std/vectors.stet","number":126},{"file":"std/vectors.stet","number":132},{"file":"site/src/picture/ground.stet","number":61},{"file":"site/src/picture/ground.stet","number":28},{"file":"site/src/picture/map.stet","number":35},{"file":"site/src/picture/map.stet","number":29}],"flow":"next","traits":[],"vectors":[]},{"name":"select","text":"let v868 = select(v473, 0f, v867);","lines":[{"file":"std/prelude/compiler_support.stet","number":352},{"file":"std/vectors.stet","number":96},{"file":"std/vectors.stet","number":126},{"file":"std/vectors.stet","number":132},{"file":"site/src/picture/ground.stet","number":61},{"file":"site/src/picture/ground.stet","number":28},{"file":"site/src/picture/map.stet","number":35},{"file":"site/src/picture/map.stet","number":29}],"flow":"next","traits":[],"vectors":[]},{"name":"bit_xor","text":"let v870 = v472 != true;","lines":[{"file":"std/prelude/compiler_support.stet","number":352},{"file":"std/vectors.stet","number":96},{"file":"std/vectors.stet","number":126},{"file":"std/vectors.stet","number":132},{"file":"site/src/picture/ground.stet","number":61},{"file":"site/src/picture/ground.stet","number":28},{"file":"site/src/picture/map.stet","number":35},{"file":"site/src/picture/map.stet","number":29}],"flow":"next","traits":[],"vectors":[]},{"name":"bit_or","text":"let v871 = bool(v470 | v870);","lines":[{"file":"std/prelude/compiler_support.stet","number":352},{"file":"std/vectors.stet","number":96},{"file":"std/vectors.stet","number":126},{"file":"std/vectors.stet","number":132},{"file":"site/src/picture/ground.stet","number":61},{"file":"site/src/picture/ground.stet","number":28},{"file":"site/src/picture/map.stet","number":35},{"file":"site/src/picture/map.stet","number":29}],"flow":"next","traits":[],"vectors":[]},{"name":"select","text":"let v872 = select(v474, 0f, v871);","lines":[{"file":"std/prelude/compiler_support.stet","number":352},{"file":"std/vectors.stet","number":96},{"file":"std/vectors.stet","number":126},{"file":"std/vectors.stet","number":132},{"file":"site/src/picture/ground.stet","number":61},{"file":"site/src/picture/ground.stet","number":28},{"file":"site/src/picture/map.stet","number":35},{"file":"site/src/picture/map.stet","number":29}],"flow":"next","traits":[],"vectors":[]},{"name":"bit_xor","text":"let v874 = v472 != true;","lines":[{"file":"std/prelude/compiler_support.stet","number":352},{"file":"std/vectors.stet","number":96},{"file":"std/vectors.stet","number":126},{"file":"std/vectors.stet","number":132},{"file":"site/src/picture/ground.stet","number":61},{"file":"site/src/picture/ground.stet","number":28},{"file":"site/src/picture/map.stet","number":35},{"file":"site/src/picture/map.stet","number":29}],"flow":"next","traits":[],"vectors":[]},{"name":"bit_or","text":"let v875 = bool(v470 | v874);","lines":[{"file":"std/prelude/compiler_support.stet","number":352},{"file":"std/vectors.stet","number":96},{"file":"std/vectors.stet","number":126},{"file":"std/vectors.stet","number":132},{"file":"site/src/picture/ground.stet","number":61},{"file":"site/src/picture/ground.stet","number":28},{"file":"site/src/picture/map.stet","number":35},{"file":"site/src/picture/map.stet","number":29}],"flow":"next","traits":[],"vectors":[]},{"name":"select","text":"let v876 = select(v859, 0f, v875);","lines":[{"file":"std/prelude/compiler_support.stet","number":352},{"file":"std/vectors.stet","number":96},{"file":"std/vectors.stet","number":126},{"file":"std/vectors.stet","number":132},{"file":"site/src/picture/ground.stet","number":61},{"file":"site/src/picture/ground.stet","number":28},{"file":"site/src/picture/map.stet","number":35},{"file":"site/src/picture/map.stet","number":29}],"flow":"next","traits":[],"vectors":[]},{"name":"multiply","text":"let v478 = v868 * (-0.54f);","lines":[{"file":"std/prelude/compiler_support.stet","number":352},{"file":"std/vectors.stet","number":100},{"file":"site/src/picture/ground.stet","number":62},{"file":"site/src/picture/ground.stet","number":28},{"file":"site/src/picture/map.stet","number":35},{"file":"site/src/picture/map.stet","number":29}],"flow":"next","traits":[],"vectors":[]},{"name":"multiply","text":"let v479 = v872 * (-0.54f);","lines":[{"file":"std/prelude/compiler_support.stet","number":352},{"file":"std/vectors.stet","number":100},{"file":"site/src/picture/ground.stet","number":62},{"file":"site/src/picture/ground.stet","number":28},{"file":"site/src/picture/map.stet","number":35},{"file":"site/src/picture/map.stet","number":29}],"flow":"next","traits":[],"vectors":[]},{"name":"add","text":"let v480 = v478 + v479;","lines":[{"file":"std/prelude/compiler_support.stet","number":185},{"file":"std/vectors.stet","number":100},{"file":"site/src/picture/ground.stet","number":62},{"file":"site/src/picture/ground.stet","number":28},{"file":"site/src/picture/map.stet","number":35},{"file":"site/src/picture/map.stet","number":29}],"flow":"next","traits":[],"vectors":[]},{"name":"multiply","text":"let v481 = v876 * 0.64f;","lines":[{"file":"std/prelude/compiler_support.stet","number":352},{"file":"std/vectors.stet","number":100},{"file":"site/src/picture/ground.stet","number":62},{"file":"site/src/picture/ground.stet","number":28},{"file":"site/src/picture/map.stet","number":35},{"file":"site/src/picture/map.stet","number":29}],"flow":"next","traits":[],"vectors":[]},{"name":"add","text":"let v482 = v480 + v481;","lines":[{"file":"std/prelude/compiler_support.stet","number":185},{"file":"std/vectors.stet","number":100},{"file":"site/src/picture/ground.stet","number":62},{"file":"site/src/picture/ground.stet","number":28},{"file":"site/src/picture/map.stet","number":35},{"file":"site/src/picture/map.stet","number":29}],"flow":"next","traits":[],"vectors":[]},{"name":"multiply","text":"let v483 = v482 * 0.85f;","lines":[{"file":"site/src/picture/ground.stet","number":62},{"file":"site/src/picture/ground.stet","number":28},{"file":"site/src/picture/map.stet","number":35},{"file":"site/src/picture/map.stet","number":29}],"flow":"next","traits":[],"vectors":[]},{"name":"add","text":"let v484 = v483 + 0.1f;","lines":[{"file":"site/src/picture/ground.stet","number":62},{"file":"site/src/picture/ground.stet","number":28},{"file":"site/src/picture/map.stet","number":35},{"file":"site/src/picture/map.stet","number":29}],"flow":"next","traits":[],"vectors":[]},{"name":"call","text":"let v486 = f1_saturate(v484);","lines":[{"file":"site/src/picture/ground.stet","number":62},{"file":"site/src/picture/ground.stet","number":28},{"file":"site/src/picture/map.stet","number":35},{"file":"site/src/picture/map.stet","number":29}],"flow":"next","callee":"saturate","traits":[],"vectors":[]},{"name":"multiply","text":"let v487 = 0.55f * v94;","lines":[{"file":"site/src/picture/ground.stet","number":62},{"file":"site/src/picture/ground.stet","number":28},{"file":"site/src/picture/map.stet","number":35},{"file":"site/src/picture/map.stet","number":29}],"flow":"next","traits":[],"vectors":[]},{"name":"add","text":"let v488 = 0.45f + v487;","lines":[{"file":"site/src/picture/ground.stet","number":62},{"file":"site/src/picture/ground.stet","number":28},{"file":"site/src/picture/map.stet","number":35},{"file":"site/src/picture/map.stet","number":29}],"flow":"next","traits":[],"vectors":[]},{"name":"multiply","text":"let v489 = v486 * v488;","lines":[{"file":"site/src/picture/ground.stet","number":62},{"file":"site/src/picture/ground.stet","number":28},{"file":"site/src/picture/map.stet","number":35},{"file":"site/src/picture/map.stet","number":29}],"flow":"next","traits":[],"vectors":[]},{"name":"multiply","text":"let v490 = 1.18f * v489;","lines":[{"file":"std/shading.stet","number":121},{"file":"site/src/picture/ground.stet","number":63},{"file":"site/src/picture/ground.stet","number":28},{"file":"site/src/picture/map.stet","number":35},{"file":"site/src/picture/map.stet","number":29}],"flow":"next","traits":[],"vectors":[]},{"name":"multiply","text":"let v491 = 1.1f * v489;","lines":[{"file":"std/shading.stet","number":121},{"file":"site/src/picture/ground.stet","number":63},{"file":"site/src/picture/ground.stet","number":28},{"file":"site/src/picture/map.stet","number":35},{"file":"site/src/picture/map.stet","number":29}],"flow":"next","traits":[],"vectors":[]},{"name":"multiply","text":"let v492 = 0.95f * v489;","lines":[{"file":"std/shading.stet","number":121},{"file":"site/src/picture/ground.stet","number":63},{"file":"site/src/picture/ground.stet","number":28},{"file":"site/src/picture/map.stet","number":35},{"file":"site/src/picture/map.stet","number":29}],"flow":"next","traits":[],"vectors":[]},{"name":"add","text":"let v493 = v490 + 0.22f;","lines":[{"file":"std/shading.stet","number":121},{"file":"site/src/picture/ground.stet","number":63},{"file":"site/src/picture/ground.stet","number":28},{"file":"site/src/picture/map.stet","number":35},{"file":"site/src/picture/map.stet","number":29}],"flow":"next","traits":[],"vectors":[]},{"name":"add","text":"let v494 = v491 + 0.28f;","lines":[{"file":"std/shading.stet","number":121},{"file":"site/src/picture/ground.stet","number":63},{"file":"site/src/picture/ground.stet","number":28},{"file":"site/src/picture/map.stet","number":35},{"file":"site/src/picture/map.stet","number":29}],"flow":"next","traits":[],"vectors":[]},{"name":"add","text":"let v495 = v492 + 0.38f;","lines":[{"file":"std/shading.stet","number":121},{"file":"site/src/picture/ground.stet","number":63},{"file":"site/src/picture/ground.stet","number":28},{"file":"site/src/picture/map.stet","number":35},{"file":"site/src/picture/map.stet","number":29}],"flow":"next","traits":[],"vectors":[]},{"name":"multiply","text":"let v496 = v449 * v493;","lines":[{"file":"std/shading.stet","number":148},{"file":"site/src/picture/ground.stet","number":28},{"file":"site/src/picture/map.stet","number":35},{"file":"site/src/picture/map.stet","number":29}],"flow":"next","traits":[],"vectors":[]},{"name":"multiply","text":"let v497 = v450 * v494;","lines":[{"file":"std/shading.stet","number":148},{"file":"site/src/picture/ground.stet","number":28},{"file":"site/src/picture/map.stet","number":35},{"file":"site/src/picture/map.stet","number":29}],"flow":"next","traits":[],"vectors":[]},{"name":"multiply","text":"let v498 = v451 * v495;","lines":[{"file":"std/shading.stet","number":148},{"file":"site/src/picture/ground.stet","number":28},{"file":"site/src/picture/map.stet","number":35},{"file":"site/src/picture/map.stet","number":29}],"flow":"next","traits":[],"vectors":[]},{"name":"branch","text":"if v342","lines":[{"file":"site/src/picture/ground.stet","number":22},{"file":"site/src/picture/map.stet","number":35},{"file":"site/src/picture/map.stet","number":29}],"flow":{"branch":575},"traits":[],"vectors":[]},{"name":"negate","text":"let v499 = -v278;","lines":[{"file":"site/src/picture/water.stet","number":26},{"file":"site/src/picture/map.stet","number":36},{"file":"site/src/picture/map.stet","number":29}],"flow":"next","traits":[],"vectors":[]},{"name":"float_maximum","text":"let v500 = max(v499, 0f);","lines":[{"file":"site/src/picture/water.stet","number":26},{"file":"site/src/picture/map.stet","number":36},{"file":"site/src/picture/map.stet","number":29}],"flow":"next","traits":[],"vectors":[]},{"name":"multiply","text":"let v501 = v29 * 0.06f;","lines":[{"file":"std/prelude/compiler_support.stet","number":352},{"file":"std/vectors.stet","number":22},{"file":"site/src/picture/water.stet","number":27},{"file":"site/src/picture/map.stet","number":36},{"file":"site/src/picture/map.stet","number":29}],"flow":"next","traits":[],"vectors":[]},{"name":"multiply","text":"let v502 = v30 * 0.06f;","lines":[{"file":"std/prelude/compiler_support.stet","number":352},{"file":"std/vectors.stet","number":22},{"file":"site/src/picture/water.stet","number":27},{"file":"site/src/picture/map.stet","number":36},{"file":"site/src/picture/map.stet","number":29}],"flow":"next","traits":[],"vectors":[]},{"name":"call","text":"let v504 = f2_noise(v501, v502);","lines":[{"file":"site/src/picture/water.stet","number":27},{"file":"site/src/picture/map.stet","number":36},{"file":"site/src/picture/map.stet","number":29}],"flow":"next","callee":"noise","traits":[],"vectors":[]},{"name":"multiply","text":"let v505 = v504 * 1.1f;","lines":[{"file":"site/src/picture/water.stet","number":27},{"file":"site/src/picture/map.stet","number":36},{"file":"site/src/picture/map.stet","number":29}],"flow":"next","traits":[],"vectors":[]},{"name":"multiply","text":"let v506 = v29 * 0.23f;","lines":[{"file":"std/prelude/compiler_support.stet","number":352},{"file":"std/vectors.stet","number":22},{"file":"site/src/picture/water.stet","number":27},{"file":"site/src/picture/map.stet","number":36},{"file":"site/src/picture/map.stet","number":29}],"flow":"next","traits":[],"vectors":[]},{"name":"multiply","text":"let v507 = v30 * 0.23f;","lines":[{"file":"std/prelude/compiler_support.stet","number":352},{"file":"std/vectors.stet","number":22},{"file":"site/src/picture/water.stet","number":27},{"file":"site/src/picture/map.stet","number":36},{"file":"site/src/picture/map.stet","number":29}],"flow":"next","traits":[],"vectors":[]},{"name":"multiply","text":"let v508 = sent.a4 * 0.05f;","lines":[{"file":"site/src/picture/water.stet","number":27},{"file":"site/src/picture/map.stet","number":36},{"file":"site/src/picture/map.stet","number":29}],"flow":"next","traits":[],"vectors":[]},{"name":"add","text":"let v509 = v506 + v508;","lines":[{"file":"std/prelude/compiler_support.stet","number":185},{"file":"std/vectors.stet","number":22},{"file":"site/src/picture/water.stet","number":27},{"file":"site/src/picture/map.stet","number":36},{"file":"site/src/picture/map.stet","number":29}],"flow":"next","traits":[],"vectors":[]},{"name":"add","text":"let v510 = v507 + v508;","lines":[{"file":"std/prelude/compiler_support.stet","number":185},{"file":"std/vectors.stet","number":22},{"file":"site/src/picture/water.stet","number":27},{"file":"site/src/picture/map.stet","number":36},{"file":"site/src/picture/map.stet","number":29}],"flow":"next","traits":[],"vectors":[]},{"name":"call","text":"let v512 = f2_noise(v509, v510);","lines":[{"file":"site/src/picture/water.stet","number":27},{"file":"site/src/picture/map.stet","number":36},{"file":"site/src/picture/map.stet","number":29}],"flow":"next","callee":"noise","traits":[],"vectors":[]},{"name":"multiply","text":"let v513 = v512 * 0.3f;","lines":[{"file":"site/src/picture/water.stet","number":27},{"file":"site/src/picture/map.stet","number":36},{"file":"site/src/picture/map.stet","number":29}],"flow":"next","traits":[],"vectors":[]},{"name":"add","text":"let v514 = v505 + v513;","lines":[{"file":"site/src/picture/water.stet","number":27},{"file":"site/src/picture/map.stet","number":36},{"file":"site/src/picture/map.stet","number":29}],"flow":"next","traits":[],"vectors":[]},{"name":"subtract","text":"let v515 = v29 - 80f;","lines":[{"file":"std/prelude/compiler_support.stet","number":186},{"file":"std/vectors.stet","number":22},{"file":"site/src/picture/crests.stet","number":43},{"file":"site/src/picture/water.stet","number":28},{"file":"site/src/picture/map.stet","number":36},{"file":"site/src/picture/map.stet","number":29}],"flow":"next","traits":[],"vectors":[]},{"name":"subtract","text":"let v516 = v30 - 80f;","lines":[{"file":"std/prelude/compiler_support.stet","number":186},{"file":"std/vectors.stet","number":22},{"file":"site/src/picture/crests.stet","number":43},{"file":"site/src/picture/water.stet","number":28},{"file":"site/src/picture/map.stet","number":36},{"file":"site/src/picture/map.stet","number":29}],"flow":"next","traits":[],"vectors":[]},{"name":"multiply","text":"let v517 = v515 * sent.a5;","lines":[{"file":"std/prelude/compiler_support.stet","number":352},{"file":"std/vectors.stet","number":99},{"file":"site/src/picture/crests.stet","number":44},{"file":"site/src/picture/water.stet","number":28},{"file":"site/src/picture/map.stet","number":36},{"file":"site/src/picture/map.stet","number":29}],"flow":"next","traits":[],"vectors":[]},{"name":"multiply","text":"let v518 = v516 * sent.a6;","lines":[{"file":"std/prelude/compiler_support.stet","number":352},{"file":"std/vectors.stet","number":99},{"file":"site/src/picture/crests.stet","number":44},{"file":"site/src/picture/water.stet","number":28},{"file":"site/src/picture/map.stet","number":36},{"file":"site/src/picture/map.stet","number":29}],"flow":"next","traits":[],"vectors":[]},{"name":"add","text":"let v519 = v517 + v518;","lines":[{"file":"std/prelude/compiler_support.stet","number":185},{"file":"std/vectors.stet","number":99},{"file":"site/src/picture/crests.stet","number":44},{"file":"site/src/picture/water.stet","number":28},{"file":"site/src/picture/map.stet","number":36},{"file":"site/src/picture/map.stet","number":29}],"flow":"next","traits":[],"vectors":[]},{"name":"multiply","text":"let v520 = v515 * v515;","lines":[{"file":"std/prelude/compiler_support.stet","number":352},{"file":"std/vectors.stet","number":99},{"file":"std/vectors.stet","number":119},{"file":"site/src/picture/crests.stet","number":44},{"file":"site/src/picture/water.stet","number":28},{"file":"site/src/picture/map.stet","number":36},{"file":"site/src/picture/map.stet","number":29}],"flow":"next","traits":[],"vectors":[]},{"name":"multiply","text":"let v521 = v516 * v516;","lines":[{"file":"std/prelude/compiler_support.stet","number":352},{"file":"std/vectors.stet","number":99},{"file":"std/vectors.stet","number":119},{"file":"site/src/picture/crests.stet","number":44},{"file":"site/src/picture/water.stet","number":28},{"file":"site/src/picture/map.stet","number":36},{"file":"site/src/picture/map.stet","number":29}],"flow":"next","traits":[],"vectors":[]},{"name":"add","text":"let v522 = v520 + v521;","lines":[{"file":"std/prelude/compiler_support.stet","number":185},{"file":"std/vectors.stet","number":99},{"file":"std/vectors.stet","number":119},{"file":"site/src/picture/crests.stet","number":44},{"file":"site/src/picture/water.stet","number":28},{"file":"site/src/picture/map.stet","number":36},{"file":"site/src/picture/map.stet","number":29}],"flow":"next","traits":[],"vectors":[]},{"name":"square_root","text":"let v523 = sqrt(v522);","lines":[{"file":"std/prelude/compiler_support.stet","number":357},{"file":"std/vectors.stet","number":119},{"file":"site/src/picture/crests.stet","number":44},{"file":"site/src/picture/water.stet","number":28},{"file":"site/src/picture/map.stet","number":36},{"file":"site/src/picture/map.stet","number":29}],"flow":"next","traits":[],"vectors":[]},{"name":"call","text":"let v525 = f4_smoothstep(190f, 62f, v523);","lines":[{"file":"site/src/picture/crests.stet","number":44},{"file":"site/src/picture/water.stet","number":28},{"file":"site/src/picture/map.stet","number":36},{"file":"site/src/picture/map.stet","number":29}],"flow":"next","callee":"smoothstep","traits":[],"vectors":[]},{"name":"multiply","text":"let v526 = v156 * v525;","lines":[{"file":"site/src/picture/crests.stet","number":44},{"file":"site/src/picture/water.stet","number":28},{"file":"site/src/picture/map.stet","number":36},{"file":"site/src/picture/map.stet","number":29}],"flow":"next","traits":[],"vectors":[]},{"name":"add","text":"let v527 = v519 + v526;","lines":[{"file":"site/src/picture/crests.stet","number":44},{"file":"site/src/picture/water.stet","number":28},{"file":"site/src/picture/map.stet","number":36},{"file":"site/src/picture/map.stet","number":29}],"flow":"next","traits":[],"vectors":[]},{"name":"divide","text":"let v528 = v527 / 5.5f;","lines":[{"file":"site/src/picture/water.stet","number":28},{"file":"site/src/picture/map.stet","number":36},{"file":"site/src/picture/map.stet","number":29}],"flow":"next","traits":[],"vectors":[]},{"name":"multiply","text":"let v529 = sent.a4 * 0.3f;","lines":[{"file":"site/src/picture/water.stet","number":28},{"file":"site/src/picture/map.stet","number":36},{"file":"site/src/picture/map.stet","number":29}],"flow":"next","traits":[],"vectors":[]},{"name":"subtract","text":"let v530 = v528 - v529;","lines":[{"file":"site/src/picture/water.stet","number":28},{"file":"site/src/picture/map.stet","number":36},{"file":"site/src/picture/map.stet","number":29}],"flow":"next","traits":[],"vectors":[]},{"name":"add","text":"let v531 = v530 + v514;","lines":[{"file":"site/src/picture/water.stet","number":28},{"file":"site/src/picture/map.stet","number":36},{"file":"site/src/picture/map.stet","number":29}],"flow":"next","traits":[],"vectors":[]},{"name":"multiply","text":"let v532 = sent.a4 * 0.35f;","lines":[{"file":"site/src/picture/water.stet","number":42},{"file":"site/src/picture/water.stet","number":29},{"file":"site/src/picture/map.stet","number":36},{"file":"site/src/picture/map.stet","number":29}],"flow":"next","traits":[],"vectors":[]},{"name":"multiply","text":"let v533 = v29 * 2.3f;","lines":[{"file":"std/prelude/compiler_support.stet","number":352},{"file":"std/vectors.stet","number":22},{"file":"site/src/picture/water.stet","number":43},{"file":"site/src/picture/water.stet","number":29},{"file":"site/src/picture/map.stet","number":36},{"file":"site/src/picture/map.stet","number":29}],"flow":"next","traits":[],"vectors":[]},{"name":"multiply","text":"let v534 = v30 * 2.3f;","lines":[{"file":"std/prelude/compiler_support.stet","number":352},{"file":"std/vectors.stet","number":22},{"file":"site/src/picture/water.stet","number":43},{"file":"site/src/picture/water.stet","number":29},{"file":"site/src/picture/map.stet","number":36},{"file":"site/src/picture/map.stet","number":29}],"flow":"next","traits":[],"vectors":[]},{"name":"add","text":"let v535 = v533 + v532;","lines":[{"file":"std/prelude/compiler_support.stet","number":185},{"file":"std/vectors.stet","number":22},{"file":"site/src/picture/water.stet","number":43},{"file":"site/src/picture/water.stet","number":29},{"file":"site/src/picture/map.stet","number":36},{"file":"site/src/picture/map.stet","number":29}],"flow":"next","traits":[],"vectors":[]},{"name":"add","text":"let v536 = v534 + v532;","lines":[{"file":"std/prelude/compiler_support.stet","number":185},{"file":"std/vectors.stet","number":22},{"file":"site/src/picture/water.stet","number":43},{"file":"site/src/picture/water.stet","number":29},{"file":"site/src/picture/map.stet","number":36},{"file":"site/src/picture/map.stet","number":29}],"flow":"next","traits":[],"vectors":[]},{"name":"call","text":"let v538 = f2_noise(v535, v536);","lines":[{"file":"site/src/picture/water.stet","number":43},{"file":"site/src/picture/water.stet","number":29},{"file":"site/src/picture/map.stet","number":36},{"file":"site/src/picture/map.stet","number":29}],"flow":"next","callee":"noise","traits":[],"vectors":[]},{"name":"multiply","text":"let v539 = v29 * 0.6f;","lines":[{"file":"std/prelude/compiler_support.stet","number":352},{"file":"std/vectors.stet","number":95},{"file":"std/vectors.stet","number":277},{"file":"site/src/picture/water.stet","number":43},{"file":"site/src/picture/water.stet","number":29},{"file":"site/src/picture/map.stet","number":36},{"file":"site/src/picture/map.stet","number":29}],"flow":"next","traits":[],"vectors":[]},{"name":"multiply","text":"let v540 = v30 * 0.6f;","lines":[{"file":"std/prelude/compiler_support.stet","number":352},{"file":"std/vectors.stet","number":95},{"file":"std/vectors.stet","number":277},{"file":"site/src/picture/water.stet","number":43},{"file":"site/src/picture/water.stet","number":29},{"file":"site/src/picture/map.stet","number":36},{"file":"site/src/picture/map.stet","number":29}],"flow":"next","traits":[],"vectors":[]},{"name":"negate","text":"let v541 = -v30;","lines":[{"file":"std/prelude/compiler_support.stet","number":190},{"file":"std/vectors.stet","number":273},{"file":"std/vectors.stet","number":277},{"file":"site/src/picture/water.stet","number":43},{"file":"site/src/picture/water.stet","number":29},{"file":"site/src/picture/map.stet","number":36},{"file":"site/src/picture/map.stet","number":29}],"flow":"next","traits":[],"vectors":[]},{"name":"multiply","text":"let v542 = v541 * 0.8f;","lines":[{"file":"std/prelude/compiler_support.stet","number":352},{"file":"std/vectors.stet","number":95},{"file":"std/vectors.stet","number":277},{"file":"site/src/picture/water.stet","number":43},{"file":"site/src/picture/water.stet","number":29},{"file":"site/src/picture/map.stet","number":36},{"file":"site/src/picture/map.stet","number":29}],"flow":"next","traits":[],"vectors":[]},{"name":"multiply","text":"let v543 = v29 * 0.8f;","lines":[{"file":"std/prelude/compiler_support.stet","number":352},{"file":"std/vectors.stet","number":95},{"file":"std/vectors.stet","number":277},{"file":"site/src/picture/water.stet","number":43},{"file":"site/src/picture/water.stet","number":29},{"file":"site/src/picture/map.stet","number":36},{"file":"site/src/picture/map.stet","number":29}],"flow":"next","traits":[],"vectors":[]},{"name":"add","text":"let v544 = v539 + v542;","lines":[{"file":"std/prelude/compiler_support.stet","number":185},{"file":"std/vectors.stet","number":22},{"file":"std/vectors.stet","number":277},{"file":"site/src/picture/water.stet","number":43},{"file":"site/src/picture/water.stet","number":29},{"file":"site/src/picture/map.stet","number":36},{"file":"site/src/picture/map.stet","number":29}],"flow":"next","traits":[],"vectors":[]},{"name":"add","text":"let v545 = v540 + v543;","lines":[{"file":"std/prelude/compiler_support.stet","number":185},{"file":"std/vectors.stet","number":22},{"file":"std/vectors.stet","number":277},{"file":"site/src/picture/water.stet","number":43},{"file":"site/src/picture/water.stet","number":29},{"file":"site/src/picture/map.stet","number":36},{"file":"site/src/picture/map.stet","number":29}],"flow":"next","traits":[],"vectors":[]},{"name":"multiply","text":"let v546 = v544 * 2.3f;","lines":[{"file":"std/prelude/compiler_support.stet","number":352},{"file":"std/vectors.stet","number":22},{"file":"site/src/picture/water.stet","number":43},{"file":"site/src/picture/water.stet","number":29},{"file":"site/src/picture/map.stet","number":36},{"file":"site/src/picture/map.stet","number":29}],"flow":"next","traits":[],"vectors":[]},{"name":"multiply","text":"let v547 = v545 * 2.3f;","lines":[{"file":"std/prelude/compiler_support.stet","number":352},{"file":"std/vectors.stet","number":22},{"file":"site/src/picture/water.stet","number":43},{"file":"site/src/picture/water.stet","number":29},{"file":"site/src/picture/map.stet","number":36},{"file":"site/src/picture/map.stet","number":29}],"flow":"next","traits":[],"vectors":[]},{"name":"subtract","text":"let v548 = v546 - v532;","lines":[{"file":"std/prelude/compiler_support.stet","number":186},{"file":"std/vectors.stet","number":22},{"file":"site/src/picture/water.stet","number":43},{"file":"site/src/picture/water.stet","number":29},{"file":"site/src/picture/map.stet","number":36},{"file":"site/src/picture/map.stet","number":29}],"flow":"next","traits":[],"vectors":[]},{"name":"subtract","text":"let v549 = v547 - v532;","lines":[{"file":"std/prelude/compiler_support.stet","number":186},{"file":"std/vectors.stet","number":22},{"file":"site/src/picture/water.stet","number":43},{"file":"site/src/picture/water.stet","number":29},{"file":"site/src/picture/map.stet","number":36},{"file":"site/src/picture/map.stet","number":29}],"flow":"next","traits":[],"vectors":[]},{"name":"call","text":"let v551 = f2_noise(v548, v549);","lines":[{"file":"site/src/picture/water.stet","number":43},{"file":"site/src/picture/water.stet","number":29},{"file":"site/src/picture/map.stet","number":36},{"file":"site/src/picture/map.stet","number":29}],"flow":"next","callee":"noise","traits":[],"vectors":[]},{"name":"subtract","text":"let v552 = v538 - v551;","lines":[{"file":"site/src/picture/water.stet","number":43},{"file":"site/src/picture/water.stet","number":29},{"file":"site/src/picture/map.stet","number":36},{"file":"site/src/picture/map.stet","number":29}],"flow":"next","traits":[],"vectors":[]},{"name":"absolute","text":"let v553 = abs(v552);","lines":[{"file":"std/shading.stet","number":38},{"file":"site/src/picture/water.stet","number":43},{"file":"site/src/picture/water.stet","number":29},{"file":"site/src/picture/map.stet","number":36},{"file":"site/src/picture/map.stet","number":29}],"flow":"next","traits":[],"vectors":[]},{"name":"subtract","text":"let v554 = 1f - v553;","lines":[{"file":"site/src/picture/water.stet","number":43},{"file":"site/src/picture/water.stet","number":29},{"file":"site/src/picture/map.stet","number":36},{"file":"site/src/picture/map.stet","number":29}],"flow":"next","traits":[],"vectors":[]},{"name":"multiply","text":"let v555 = v554 * v554;","lines":[{"file":"std/prelude/float_math.stet","number":995},{"file":"site/src/picture/water.stet","number":44},{"file":"site/src/picture/water.stet","number":29},{"file":"site/src/picture/map.stet","number":36},{"file":"site/src/picture/map.stet","number":29}],"flow":"next","traits":[],"vectors":[]},{"name":"multiply","text":"let v556 = v555 * v555;","lines":[{"file":"std/prelude/float_math.stet","number":996},{"file":"site/src/picture/water.stet","number":44},{"file":"site/src/picture/water.stet","number":29},{"file":"site/src/picture/map.stet","number":36},{"file":"site/src/picture/map.stet","number":29}],"flow":"next","traits":[],"vectors":[]},{"name":"multiply","text":"let v557 = v556 * v556;","lines":[{"file":"std/prelude/float_math.stet","number":1008},{"file":"site/src/picture/water.stet","number":44},{"file":"site/src/picture/water.stet","number":29},{"file":"site/src/picture/map.stet","number":36},{"file":"site/src/picture/map.stet","number":29}],"flow":"next","traits":[],"vectors":[]},{"name":"multiply","text":"let v558 = v555 * v557;","lines":[{"file":"std/prelude/float_math.stet","number":1008},{"file":"site/src/picture/water.stet","number":44},{"file":"site/src/picture/water.stet","number":29},{"file":"site/src/picture/map.stet","number":36},{"file":"site/src/picture/map.stet","number":29}],"flow":"next","traits":[],"vectors":[]},{"name":"subtract","text":"let v559 = v558 - 0.3f;","lines":[{"file":"site/src/picture/water.stet","number":44},{"file":"site/src/picture/water.stet","number":29},{"file":"site/src/picture/map.stet","number":36},{"file":"site/src/picture/map.stet","number":29}],"flow":"next","traits":[],"vectors":[]},{"name":"multiply","text":"let v560 = v559 * 0.2f;","lines":[{"file":"site/src/picture/water.stet","number":44},{"file":"site/src/picture/water.stet","number":29},{"file":"site/src/picture/map.stet","number":36},{"file":"site/src/picture/map.stet","number":29}],"flow":"next","traits":[],"vectors":[]},{"name":"call","text":"let v562 = f4_smoothstep(0.3f, 0.08f, sent.a7);","lines":[{"file":"site/src/picture/water.stet","number":44},{"file":"site/src/picture/water.stet","number":29},{"file":"site/src/picture/map.stet","number":36},{"file":"site/src/picture/map.stet","number":29}],"flow":"next","callee":"smoothstep","traits":[],"vectors":[]},{"name":"multiply","text":"let v563 = v560 * v562;","lines":[{"file":"site/src/picture/water.stet","number":44},{"file":"site/src/picture/water.stet","number":29},{"file":"site/src/picture/map.stet","number":36},{"file":"site/src/picture/map.stet","number":29}],"flow":"next","traits":[],"vectors":[]},{"name":"call","text":"let v565 = f4_smoothstep(12f, 1f, v500);","lines":[{"file":"site/src/picture/water.stet","number":29},{"file":"site/src/picture/map.stet","number":36},{"file":"site/src/picture/map.stet","number":29}],"flow":"next","callee":"smoothstep","traits":[],"vectors":[]},{"name":"multiply","text":"let v566 = v563 * v565;","lines":[{"file":"site/src/picture/water.stet","number":29},{"file":"site/src/picture/map.stet","number":36},{"file":"site/src/picture/map.stet","number":29}],"flow":"next","traits":[],"vectors":[]},{"name":"add","text":"let v567 = 1f + v566;","lines":[{"file":"site/src/picture/water.stet","number":29},{"file":"site/src/picture/map.stet","number":36},{"file":"site/src/picture/map.stet","number":29}],"flow":"next","traits":[],"vectors":[]},{"name":"multiply","text":"let v568 = v496 * v567;","lines":[{"file":"std/shading.stet","number":121},{"file":"site/src/picture/water.stet","number":29},{"file":"site/src/picture/map.stet","number":36},{"file":"site/src/picture/map.stet","number":29}],"flow":"next","traits":[],"vectors":[]},{"name":"multiply","text":"let v569 = v497 * v567;","lines":[{"file":"std/shading.stet","number":121},{"file":"site/src/picture/water.stet","number":29},{"file":"site/src/picture/map.stet","number":36},{"file":"site/src/picture/map.stet","number":29}],"flow":"next","traits":[],"vectors":[]},{"name":"multiply","text":"let v570 = v498 * v567;","lines":[{"file":"std/shading.stet","number":121},{"file":"site/src/picture/water.stet","number":29},{"file":"site/src/picture/map.stet","number":36},{"file":"site/src/picture/map.stet","number":29}],"flow":"next","traits":[],"vectors":[]},{"name":"negate","text":"let v571 = -v500;","lines":[{"file":"site/src/picture/water.stet","number":20},{"file":"site/src/picture/water.stet","number":29},{"file":"site/src/picture/map.stet","number":36},{"file":"site/src/picture/map.stet","number":29}],"flow":"next","traits":[],"vectors":[]},{"name":"multiply","text":"let v572 = 0.42f * v571;","lines":[{"file":"std/shading.stet","number":121},{"file":"site/src/picture/water.stet","number":20},{"file":"site/src/picture/water.stet","number":29},{"file":"site/src/picture/map.stet","number":36},{"file":"site/src/picture/map.stet","number":29}],"flow":"next","traits":[],"vectors":[]},{"name":"multiply","text":"let v573 = 0.052f * v571;","lines":[{"file":"std/shading.stet","number":121},{"file":"site/src/picture/water.stet","number":20},{"file":"site/src/picture/water.stet","number":29},{"file":"site/src/picture/map.stet","number":36},{"file":"site/src/picture/map.stet","number":29}],"flow":"next","traits":[],"vectors":[]},{"name":"multiply","text":"let v574 = 0.024f * v571;","lines":[{"file":"std/shading.stet","number":121},{"file":"site/src/picture/water.stet","number":20},{"file":"site/src/picture/water.stet","number":29},{"file":"site/src/picture/map.stet","number":36},{"file":"site/src/picture/map.stet","number":29}],"flow":"next","traits":[],"vectors":[]},{"name":"F32.exp","text":"let v576 = exp(v572);","lines":[{"file":"site/src/picture/water.stet","number":20},{"file":"std/shading.stet","number":162},{"file":"site/src/picture/water.stet","number":20},{"file":"site/src/picture/water.stet","number":29},{"file":"site/src/picture/map.stet","number":36},{"file":"site/src/picture/map.stet","number":29}],"flow":"next","traits":[],"vectors":[]},{"name":"F32.exp","text":"let v578 = exp(v573);","lines":[{"file":"site/src/picture/water.stet","number":20},{"file":"std/shading.stet","number":162},{"file":"site/src/picture/water.stet","number":20},{"file":"site/src/picture/water.stet","number":29},{"file":"site/src/picture/map.stet","number":36},{"file":"site/src/picture/map.stet","number":29}],"flow":"next","traits":[],"vectors":[]},{"name":"F32.exp","text":"let v580 = exp(v574);","lines":[{"file":"site/src/picture/water.stet","number":20},{"file":"std/shading.stet","number":162},{"file":"site/src/picture/water.stet","number":20},{"file":"site/src/picture/water.stet","number":29},{"file":"site/src/picture/map.stet","number":36},{"file":"site/src/picture/map.stet","number":29}],"flow":"next","traits":[],"vectors":[]},{"name":"call","text":"let v582 = f4_smoothstep(190f, 20f, v500);","lines":[{"file":"site/src/picture/water.stet","number":20},{"file":"site/src/picture/water.stet","number":29},{"file":"site/src/picture/map.stet","number":36},{"file":"site/src/picture/map.stet","number":29}],"flow":"next","callee":"smoothstep","traits":[],"vectors":[]},{"name":"multiply","text":"let v583 = v576 * v582;","lines":[{"file":"std/shading.stet","number":121},{"file":"site/src/picture/water.stet","number":20},{"file":"site/src/picture/water.stet","number":29},{"file":"site/src/picture/map.stet","number":36},{"file":"site/src/picture/map.stet","number":29}],"flow":"next","traits":[],"vectors":[]},{"name":"multiply","text":"let v584 = v578 * v582;","lines":[{"file":"std/shading.stet","number":121},{"file":"site/src/picture/water.stet","number":20},{"file":"site/src/picture/water.stet","number":29},{"file":"site/src/picture/map.stet","number":36},{"file":"site/src/picture/map.stet","number":29}],"flow":"next","traits":[],"vectors":[]},{"name":"multiply","text":"let v585 = v580 * v582;","lines":[{"file":"std/shading.stet","number":121},{"file":"site/src/picture/water.stet","number":20},{"file":"site/src/picture/water.stet","number":29},{"file":"site/src/picture/map.stet","number":36},{"file":"site/src/picture/map.stet","number":29}],"flow":"next","traits":[],"vectors":[]},{"name":"multiply","text":"let v586 = v568 * v583;","lines":[{"file":"std/shading.stet","number":148},{"file":"site/src/picture/water.stet","number":21},{"file":"site/src/picture/water.stet","number":29},{"file":"site/src/picture/map.stet","number":36},{"file":"site/src/picture/map.stet","number":29}],"flow":"next","traits":[],"vectors":[]},{"name":"multiply","text":"let v587 = v569 * v584;","lines":[{"file":"std/shading.stet","number":148},{"file":"site/src/picture/water.stet","number":21},{"file":"site/src/picture/water.stet","number":29},{"file":"site/src/picture/map.stet","number":36},{"file":"site/src/picture/map.stet","number":29}],"flow":"next","traits":[],"vectors":[]},{"name":"multiply","text":"let v588 = v570 * v585;","lines":[{"file":"std/shading.stet","number":148},{"file":"site/src/picture/water.stet","number":21},{"file":"site/src/picture/water.stet","number":29},{"file":"site/src/picture/map.stet","number":36},{"file":"site/src/picture/map.stet","number":29}],"flow":"next","traits":[],"vectors":[]},{"name":"subtract","text":"let v589 = 1f - v585;","lines":[{"file":"site/src/picture/water.stet","number":21},{"file":"site/src/picture/water.stet","number":29},{"file":"site/src/picture/map.stet","number":36},{"file":"site/src/picture/map.stet","number":29}],"flow":"next","traits":[],"vectors":[]},{"name":"multiply","text":"let v590 = 0.00303527f * v589;","lines":[{"file":"std/shading.stet","number":121},{"file":"site/src/picture/water.stet","number":21},{"file":"site/src/picture/water.stet","number":29},{"file":"site/src/picture/map.stet","number":36},{"file":"site/src/picture/map.stet","number":29}],"flow":"next","traits":[],"vectors":[]},{"name":"multiply","text":"let v591 = 0.035601314f * v589;","lines":[{"file":"std/shading.stet","number":121},{"file":"site/src/picture/water.stet","number":21},{"file":"site/src/picture/water.stet","number":29},{"file":"site/src/picture/map.stet","number":36},{"file":"site/src/picture/map.stet","number":29}],"flow":"next","traits":[],"vectors":[]},{"name":"multiply","text":"let v592 = 0.1682694f * v589;","lines":[{"file":"std/shading.stet","number":121},{"file":"site/src/picture/water.stet","number":21},{"file":"site/src/picture/water.stet","number":29},{"file":"site/src/picture/map.stet","number":36},{"file":"site/src/picture/map.stet","number":29}],"flow":"next","traits":[],"vectors":[]},{"name":"add","text":"let v593 = v586 + v590;","lines":[{"file":"std/shading.stet","number":121},{"file":"site/src/picture/water.stet","number":21},{"file":"site/src/picture/water.stet","number":29},{"file":"site/src/picture/map.stet","number":36},{"file":"site/src/picture/map.stet","number":29}],"flow":"next","traits":[],"vectors":[]},{"name":"add","text":"let v594 = v587 + v591;","lines":[{"file":"std/shading.stet","number":121},{"file":"site/src/picture/water.stet","number":21},{"file":"site/src/picture/water.stet","number":29},{"file":"site/src/picture/map.stet","number":36},{"file":"site/src/picture/map.stet","number":29}],"flow":"next","traits":[],"vectors":[]},{"name":"add","text":"let v595 = v588 + v592;","lines":[{"file":"std/shading.stet","number":121},{"file":"site/src/picture/water.stet","number":21},{"file":"site/src/picture/water.stet","number":29},{"file":"site/src/picture/map.stet","number":36},{"file":"site/src/picture/map.stet","number":29}],"flow":"next","traits":[],"vectors":[]},{"name":"call","text":"let v597 = f4_smoothstep(0.5f, 1f, v157);","lines":[{"file":"site/src/picture/water.stet","number":31},{"file":"site/src/picture/map.stet","number":36},{"file":"site/src/picture/map.stet","number":29}],"flow":"next","callee":"smoothstep","traits":[],"vectors":[]},{"name":"multiply","text":"let v598 = v597 * 0.5f;","lines":[{"file":"site/src/picture/water.stet","number":31},{"file":"site/src/picture/map.stet","number":36},{"file":"site/src/picture/map.stet","number":29}],"flow":"next","traits":[],"vectors":[]},{"name":"call","text":"let v600 = f4_smoothstep(0f, 3f, v500);","lines":[{"file":"site/src/picture/water.stet","number":31},{"file":"site/src/picture/map.stet","number":36},{"file":"site/src/picture/map.stet","number":29}],"flow":"next","callee":"smoothstep","traits":[],"vectors":[]},{"name":"multiply","text":"let v601 = v598 * v600;","lines":[{"file":"site/src/picture/water.stet","number":31},{"file":"site/src/picture/map.stet","number":36},{"file":"site/src/picture/map.stet","number":29}],"flow":"next","traits":[],"vectors":[]},{"name":"subtract","text":"let v602 = 0.15896086f - v593;","lines":[{"file":"std/shading.stet","number":121},{"file":"std/shading.stet","number":164},{"file":"site/src/picture/water.stet","number":30},{"file":"site/src/picture/map.stet","number":36},{"file":"site/src/picture/map.stet","number":29}],"flow":"next","traits":[],"vectors":[]},{"name":"subtract","text":"let v603 = 0.32314324f - v594;","lines":[{"file":"std/shading.stet","number":121},{"file":"std/shading.stet","number":164},{"file":"site/src/picture/water.stet","number":30},{"file":"site/src/picture/map.stet","number":36},{"file":"site/src/picture/map.stet","number":29}],"flow":"next","traits":[],"vectors":[]},{"name":"subtract","text":"let v604 = 0.1620294f - v595;","lines":[{"file":"std/shading.stet","number":121},{"file":"std/shading.stet","number":164},{"file":"site/src/picture/water.stet","number":30},{"file":"site/src/picture/map.stet","number":36},{"file":"site/src/picture/map.stet","number":29}],"flow":"next","traits":[],"vectors":[]},{"name":"multiply","text":"let v605 = v602 * v601;","lines":[{"file":"std/shading.stet","number":121},{"file":"std/shading.stet","number":164},{"file":"site/src/picture/water.stet","number":30},{"file":"site/src/picture/map.stet","number":36},{"file":"site/src/picture/map.stet","number":29}],"flow":"next","traits":[],"vectors":[]},{"name":"multiply","text":"let v606 = v603 * v601;","lines":[{"file":"std/shading.stet","number":121},{"file":"std/shading.stet","number":164},{"file":"site/src/picture/water.stet","number":30},{"file":"site/src/picture/map.stet","number":36},{"file":"site/src/picture/map.stet","number":29}],"flow":"next","traits":[],"vectors":[]},{"name":"multiply","text":"let v607 = v604 * v601;","lines":[{"file":"std/shading.stet","number":121},{"file":"std/shading.stet","number":164},{"file":"site/src/picture/water.stet","number":30},{"file":"site/src/picture/map.stet","number":36},{"file":"site/src/picture/map.stet","number":29}],"flow":"next","traits":[],"vectors":[]},{"name":"add","text":"let v608 = v593 + v605;","lines":[{"file":"std/shading.stet","number":121},{"file":"std/shading.stet","number":164},{"file":"site/src/picture/water.stet","number":30},{"file":"site/src/picture/map.stet","number":36},{"file":"site/src/picture/map.stet","number":29}],"flow":"next","traits":[],"vectors":[]},{"name":"add","text":"let v609 = v594 + v606;","lines":[{"file":"std/shading.stet","number":121},{"file":"std/shading.stet","number":164},{"file":"site/src/picture/water.stet","number":30},{"file":"site/src/picture/map.stet","number":36},{"file":"site/src/picture/map.stet","number":29}],"flow":"next","traits":[],"vectors":[]},{"name":"add","text":"let v610 = v595 + v607;","lines":[{"file":"std/shading.stet","number":121},{"file":"std/shading.stet","number":164},{"file":"site/src/picture/water.stet","number":30},{"file":"site/src/picture/map.stet","number":36},{"file":"site/src/picture/map.stet","number":29}],"flow":"next","traits":[],"vectors":[]},{"name":"multiply","text":"let v611 = v157 * 2.5f;","lines":[{"file":"site/src/picture/water.stet","number":34},{"file":"site/src/picture/map.stet","number":36},{"file":"site/src/picture/map.stet","number":29}],"flow":"next","traits":[],"vectors":[]},{"name":"call","text":"let v613 = f1_saturate(v611);","lines":[{"file":"site/src/picture/water.stet","number":34},{"file":"site/src/picture/map.stet","number":36},{"file":"site/src/picture/map.stet","number":29}],"flow":"next","callee":"saturate","traits":[],"vectors":[]},{"name":"call","text":"let v615 = f4_smoothstep(20f, 55f, v500);","lines":[{"file":"site/src/picture/water.stet","number":34},{"file":"site/src/picture/map.stet","number":36},{"file":"site/src/picture/map.stet","number":29}],"flow":"next","callee":"smoothstep","traits":[],"vectors":[]},{"name":"multiply","text":"let v616 = v613 * v615;","lines":[{"file":"site/src/picture/water.stet","number":34},{"file":"site/src/picture/map.stet","number":36},{"file":"site/src/picture/map.stet","number":29}],"flow":"next","traits":[],"vectors":[]},{"name":"call","text":"let v618 = f4_smoothstep(0.1f, 0.4f, v155);","lines":[{"file":"site/src/picture/water.stet","number":34},{"file":"site/src/picture/map.stet","number":36},{"file":"site/src/picture/map.stet","number":29}],"flow":"next","callee":"smoothstep","traits":[],"vectors":[]},{"name":"multiply","text":"let v619 = v616 * v618;","lines":[{"file":"site/src/picture/water.stet","number":34},{"file":"site/src/picture/map.stet","number":36},{"file":"site/src/picture/map.stet","number":29}],"flow":"next","traits":[],"vectors":[]},{"name":"subtract","text":"let v620 = 0.010329823f - v608;","lines":[{"file":"std/shading.stet","number":121},{"file":"std/shading.stet","number":164},{"file":"site/src/picture/water.stet","number":30},{"file":"site/src/picture/map.stet","number":36},{"file":"site/src/picture/map.stet","number":29}],"flow":"next","traits":[],"vectors":[]},{"name":"subtract","text":"let v621 = 0.23839766f - v609;","lines":[{"file":"std/shading.stet","number":121},{"file":"std/shading.stet","number":164},{"file":"site/src/picture/water.stet","number":30},{"file":"site/src/picture/map.stet","number":36},{"file":"site/src/picture/map.stet","number":29}],"flow":"next","traits":[],"vectors":[]},{"name":"subtract","text":"let v622 = 0.41788515f - v610;","lines":[{"file":"std/shading.stet","number":121},{"file":"std/shading.stet","number":164},{"file":"site/src/picture/water.stet","number":30},{"file":"site/src/picture/map.stet","number":36},{"file":"site/src/picture/map.stet","number":29}],"flow":"next","traits":[],"vectors":[]},{"name":"multiply","text":"let v623 = v620 * v619;","lines":[{"file":"std/shading.stet","number":121},{"file":"std/shading.stet","number":164},{"file":"site/src/picture/water.stet","number":30},{"file":"site/src/picture/map.stet","number":36},{"file":"site/src/picture/map.stet","number":29}],"flow":"next","traits":[],"vectors":[]},{"name":"multiply","text":"let v624 = v621 * v619;","lines":[{"file":"std/shading.stet","number":121},{"file":"std/shading.stet","number":164},{"file":"site/src/picture/water.stet","number":30},{"file":"site/src/picture/map.stet","number":36},{"file":"site/src/picture/map.stet","number":29}],"flow":"next","traits":[],"vectors":[]},{"name":"multiply","text":"let v625 = v622 * v619;","lines":[{"file":"std/shading.stet","number":121},{"file":"std/shading.stet","number":164},{"file":"site/src/picture/water.stet","number":30},{"file":"site/src/picture/map.stet","number":36},{"file":"site/src/picture/map.stet","number":29}],"flow":"next","traits":[],"vectors":[]},{"name":"add","text":"let v626 = v608 + v623;","lines":[{"file":"std/shading.stet","number":121},{"file":"std/shading.stet","number":164},{"file":"site/src/picture/water.stet","number":30},{"file":"site/src/picture/map.stet","number":36},{"file":"site/src/picture/map.stet","number":29}],"flow":"next","traits":[],"vectors":[]},{"name":"add","text":"let v627 = v609 + v624;","lines":[{"file":"std/shading.stet","number":121},{"file":"std/shading.stet","number":164},{"file":"site/src/picture/water.stet","number":30},{"file":"site/src/picture/map.stet","number":36},{"file":"site/src/picture/map.stet","number":29}],"flow":"next","traits":[],"vectors":[]},{"name":"add","text":"let v628 = v610 + v625;","lines":[{"file":"std/shading.stet","number":121},{"file":"std/shading.stet","number":164},{"file":"site/src/picture/water.stet","number":30},{"file":"site/src/picture/map.stet","number":36},{"file":"site/src/picture/map.stet","number":29}],"flow":"next","traits":[],"vectors":[]},{"name":"multiply","text":"let v629 = v29 * sent.a5;","lines":[{"file":"std/prelude/compiler_support.stet","number":352},{"file":"std/vectors.stet","number":99},{"file":"site/src/picture/water.stet","number":49},{"file":"site/src/picture/water.stet","number":36},{"file":"site/src/picture/map.stet","number":36},{"file":"site/src/picture/map.stet","number":29}],"flow":"next","traits":[],"vectors":[]},{"name":"multiply","text":"let v630 = v30 * sent.a6;","lines":[{"file":"std/prelude/compiler_support.stet","number":352},{"file":"std/vectors.stet","number":99},{"file":"site/src/picture/water.stet","number":49},{"file":"site/src/picture/water.stet","number":36},{"file":"site/src/picture/map.stet","number":36},{"file":"site/src/picture/map.stet","number":29}],"flow":"next","traits":[],"vectors":[]},{"name":"add","text":"let v631 = v629 + v630;","lines":[{"file":"std/prelude/compiler_support.stet","number":185},{"file":"std/vectors.stet","number":99},{"file":"site/src/picture/water.stet","number":49},{"file":"site/src/picture/water.stet","number":36},{"file":"site/src/picture/map.stet","number":36},{"file":"site/src/picture/map.stet","number":29}],"flow":"next","traits":[],"vectors":[]},{"name":"multiply","text":"let v632 = sent.a4 * 0.7f;","lines":[{"file":"site/src/picture/water.stet","number":49},{"file":"site/src/picture/water.stet","number":36},{"file":"site/src/picture/map.stet","number":36},{"file":"site/src/picture/map.stet","number":29}],"flow":"next","traits":[],"vectors":[]},{"name":"subtract","text":"let v633 = v631 - v632;","lines":[{"file":"site/src/picture/water.stet","number":49},{"file":"site/src/picture/water.stet","number":36},{"file":"site/src/picture/map.stet","number":36},{"file":"site/src/picture/map.stet","number":29}],"flow":"next","traits":[],"vectors":[]},{"name":"multiply","text":"let v634 = v29 * sent.a6;","lines":[{"file":"std/prelude/compiler_support.stet","number":352},{"file":"std/vectors.stet","number":108},{"file":"site/src/picture/water.stet","number":49},{"file":"site/src/picture/water.stet","number":36},{"file":"site/src/picture/map.stet","number":36},{"file":"site/src/picture/map.stet","number":29}],"flow":"next","traits":[],"vectors":[]},{"name":"multiply","text":"let v635 = v30 * sent.a5;","lines":[{"file":"std/prelude/compiler_support.stet","number":352},{"file":"std/vectors.stet","number":108},{"file":"site/src/picture/water.stet","number":49},{"file":"site/src/picture/water.stet","number":36},{"file":"site/src/picture/map.stet","number":36},{"file":"site/src/picture/map.stet","number":29}],"flow":"next","traits":[],"vectors":[]},{"name":"subtract","text":"let v636 = v634 - v635;","lines":[{"file":"std/prelude/compiler_support.stet","number":186},{"file":"std/vectors.stet","number":108},{"file":"site/src/picture/water.stet","number":49},{"file":"site/src/picture/water.stet","number":36},{"file":"site/src/picture/map.stet","number":36},{"file":"site/src/picture/map.stet","number":29}],"flow":"next","traits":[],"vectors":[]},{"name":"subtract","text":"let v637 = sent.a8 - v155;","lines":[{"file":"site/src/picture/water.stet","number":50},{"file":"site/src/picture/water.stet","number":36},{"file":"site/src/picture/map.stet","number":36},{"file":"site/src/picture/map.stet","number":29}],"flow":"next","traits":[],"vectors":[]},{"name":"call","text":"let v639 = f4_smoothstep((-100f), (-400f), v278);","lines":[{"file":"site/src/picture/water.stet","number":50},{"file":"site/src/picture/water.stet","number":36},{"file":"site/src/picture/map.stet","number":36},{"file":"site/src/picture/map.stet","number":29}],"flow":"next","callee":"smoothstep","traits":[],"vectors":[]},{"name":"multiply","text":"let v640 = v637 * v639;","lines":[{"file":"site/src/picture/water.stet","number":50},{"file":"site/src/picture/water.stet","number":36},{"file":"site/src/picture/map.stet","number":36},{"file":"site/src/picture/map.stet","number":29}],"flow":"next","traits":[],"vectors":[]},{"name":"add","text":"let v641 = v155 + v640;","lines":[{"file":"site/src/picture/water.stet","number":50},{"file":"site/src/picture/water.stet","number":36},{"file":"site/src/picture/map.stet","number":36},{"file":"site/src/picture/map.stet","number":29}],"flow":"next","traits":[],"vectors":[]},{"name":"multiply","text":"let v642 = v531 * 6.2831855f;","lines":[{"file":"site/src/picture/water.stet","number":51},{"file":"site/src/picture/water.stet","number":36},{"file":"site/src/picture/map.stet","number":36},{"file":"site/src/picture/map.stet","number":29}],"flow":"next","traits":[],"vectors":[]},{"name":"F32.sin","text":"let v644 = sin(v642);","lines":[{"file":"site/src/picture/water.stet","number":51},{"file":"site/src/picture/water.stet","number":36},{"file":"site/src/picture/map.stet","number":36},{"file":"site/src/picture/map.stet","number":29}],"flow":"next","traits":[],"vectors":[]},{"name":"multiply","text":"let v645 = v644 * 0.5f;","lines":[{"file":"site/src/picture/water.stet","number":51},{"file":"site/src/picture/water.stet","number":36},{"file":"site/src/picture/map.stet","number":36},{"file":"site/src/picture/map.stet","number":29}],"flow":"next","traits":[],"vectors":[]},{"name":"add","text":"let v646 = v645 + 0.5f;","lines":[{"file":"site/src/picture/water.stet","number":51},{"file":"site/src/picture/water.stet","number":36},{"file":"site/src/picture/map.stet","number":36},{"file":"site/src/picture/map.stet","number":29}],"flow":"next","traits":[],"vectors":[]},{"name":"multiply","text":"let v647 = v646 * v646;","lines":[{"file":"std/prelude/float_math.stet","number":995},{"file":"site/src/picture/water.stet","number":51},{"file":"site/src/picture/water.stet","number":36},{"file":"site/src/picture/map.stet","number":36},{"file":"site/src/picture/map.stet","number":29}],"flow":"next","traits":[],"vectors":[]},{"name":"multiply","text":"let v648 = v633 * 0.09f;","lines":[{"file":"std/prelude/compiler_support.stet","number":352},{"file":"std/vectors.stet","number":22},{"file":"site/src/picture/water.stet","number":51},{"file":"site/src/picture/water.stet","number":36},{"file":"site/src/picture/map.stet","number":36},{"file":"site/src/picture/map.stet","number":29}],"flow":"next","traits":[],"vectors":[]},{"name":"multiply","text":"let v649 = v636 * 0.09f;","lines":[{"file":"std/prelude/compiler_support.stet","number":352},{"file":"std/vectors.stet","number":22},{"file":"site/src/picture/water.stet","number":51},{"file":"site/src/picture/water.stet","number":36},{"file":"site/src/picture/map.stet","number":36},{"file":"site/src/picture/map.stet","number":29}],"flow":"next","traits":[],"vectors":[]},{"name":"call","text":"let v651 = f2_noise(v648, v649);","lines":[{"file":"site/src/picture/water.stet","number":51},{"file":"site/src/picture/water.stet","number":36},{"file":"site/src/picture/map.stet","number":36},{"file":"site/src/picture/map.stet","number":29}],"flow":"next","callee":"noise","traits":[],"vectors":[]},{"name":"add","text":"let v652 = 0.25f + v651;","lines":[{"file":"site/src/picture/water.stet","number":51},{"file":"site/src/picture/water.stet","number":36},{"file":"site/src/picture/map.stet","number":36},{"file":"site/src/picture/map.stet","number":29}],"flow":"next","traits":[],"vectors":[]},{"name":"multiply","text":"let v653 = v647 * v652;","lines":[{"file":"site/src/picture/water.stet","number":51},{"file":"site/src/picture/water.stet","number":36},{"file":"site/src/picture/map.stet","number":36},{"file":"site/src/picture/map.stet","number":29}],"flow":"next","traits":[],"vectors":[]},{"name":"multiply","text":"let v654 = v633 * 1.3f;","lines":[{"file":"std/prelude/compiler_support.stet","number":352},{"file":"std/vectors.stet","number":154},{"file":"site/src/picture/water.stet","number":52},{"file":"site/src/picture/water.stet","number":36},{"file":"site/src/picture/map.stet","number":36},{"file":"site/src/picture/map.stet","number":29}],"flow":"next","traits":[],"vectors":[]},{"name":"multiply","text":"let v655 = v636 * 0.55f;","lines":[{"file":"std/prelude/compiler_support.stet","number":352},{"file":"std/vectors.stet","number":154},{"file":"site/src/picture/water.stet","number":52},{"file":"site/src/picture/water.stet","number":36},{"file":"site/src/picture/map.stet","number":36},{"file":"site/src/picture/map.stet","number":29}],"flow":"next","traits":[],"vectors":[]},{"name":"F32.sin","text":"let v657 = sin(v642);","lines":[{"file":"site/src/picture/water.stet","number":52},{"file":"site/src/picture/water.stet","number":36},{"file":"site/src/picture/map.stet","number":36},{"file":"site/src/picture/map.stet","number":29}],"flow":"next","traits":[],"vectors":[]},{"name":"multiply","text":"let v658 = v657 * 0.2f;","lines":[{"file":"site/src/picture/water.stet","number":52},{"file":"site/src/picture/water.stet","number":36},{"file":"site/src/picture/map.stet","number":36},{"file":"site/src/picture/map.stet","number":29}],"flow":"next","traits":[],"vectors":[]},{"name":"add","text":"let v659 = v654 + v658;","lines":[{"file":"std/prelude/compiler_support.stet","number":185},{"file":"std/vectors.stet","number":22},{"file":"site/src/picture/water.stet","number":52},{"file":"site/src/picture/water.stet","number":36},{"file":"site/src/picture/map.stet","number":36},{"file":"site/src/picture/map.stet","number":29}],"flow":"next","traits":[],"vectors":[]},{"name":"add","text":"let v660 = v655 + v658;","lines":[{"file":"std/prelude/compiler_support.stet","number":185},{"file":"std/vectors.stet","number":22},{"file":"site/src/picture/water.stet","number":52},{"file":"site/src/picture/water.stet","number":36},{"file":"site/src/picture/map.stet","number":36},{"file":"site/src/picture/map.stet","number":29}],"flow":"next","traits":[],"vectors":[]},{"name":"call","text":"let v662 = f6_mottle(v659, v660);","lines":[{"file":"site/src/picture/water.stet","number":52},{"file":"site/src/picture/water.stet","number":36},{"file":"site/src/picture/map.stet","number":36},{"file":"site/src/picture/map.stet","number":29}],"flow":"next","callee":"mottle","traits":[],"vectors":[]},{"name":"call","text":"let v664 = f4_smoothstep(0.72f, 0.9f, v662);","lines":[{"file":"site/src/picture/water.stet","number":53},{"file":"site/src/picture/water.stet","number":36},{"file":"site/src/picture/map.stet","number":36},{"file":"site/src/picture/map.stet","number":29}],"flow":"next","callee":"smoothstep","traits":[],"vectors":[]},{"name":"multiply","text":"let v665 = v664 * v653;","lines":[{"file":"site/src/picture/water.stet","number":53},{"file":"site/src/picture/water.stet","number":36},{"file":"site/src/picture/map.stet","number":36},{"file":"site/src/picture/map.stet","number":29}],"flow":"next","traits":[],"vectors":[]},{"name":"multiply","text":"let v666 = v653 * 0.035f;","lines":[{"file":"site/src/picture/water.stet","number":54},{"file":"site/src/picture/water.stet","number":36},{"file":"site/src/picture/map.stet","number":36},{"file":"site/src/picture/map.stet","number":29}],"flow":"next","traits":[],"vectors":[]},{"name":"multiply","text":"let v667 = v665 * 0.2f;","lines":[{"file":"site/src/picture/water.stet","number":54},{"file":"site/src/picture/water.stet","number":36},{"file":"site/src/picture/map.stet","number":36},{"file":"site/src/picture/map.stet","number":29}],"flow":"next","traits":[],"vectors":[]},{"name":"add","text":"let v668 = v666 + v667;","lines":[{"file":"site/src/picture/water.stet","number":54},{"file":"site/src/picture/water.stet","number":36},{"file":"site/src/picture/map.stet","number":36},{"file":"site/src/picture/map.stet","number":29}],"flow":"next","traits":[],"vectors":[]},{"name":"multiply","text":"let v669 = v668 * v641;","lines":[{"file":"site/src/picture/water.stet","number":54},{"file":"site/src/picture/water.stet","number":36},{"file":"site/src/picture/map.stet","number":36},{"file":"site/src/picture/map.stet","number":29}],"flow":"next","traits":[],"vectors":[]},{"name":"multiply","text":"let v670 = v662 * v662;","lines":[{"file":"site/src/picture/water.stet","number":54},{"file":"site/src/picture/water.stet","number":36},{"file":"site/src/picture/map.stet","number":36},{"file":"site/src/picture/map.stet","number":29}],"flow":"next","traits":[],"vectors":[]},{"name":"multiply","text":"let v671 = v670 * 0.05f;","lines":[{"file":"site/src/picture/water.stet","number":54},{"file":"site/src/picture/water.stet","number":36},{"file":"site/src/picture/map.stet","number":36},{"file":"site/src/picture/map.stet","number":29}],"flow":"next","traits":[],"vectors":[]},{"name":"add","text":"let v672 = v669 + v671;","lines":[{"file":"site/src/picture/water.stet","number":54},{"file":"site/src/picture/water.stet","number":36},{"file":"site/src/picture/map.stet","number":36},{"file":"site/src/picture/map.stet","number":29}],"flow":"next","traits":[],"vectors":[]},{"name":"multiply","text":"let v673 = 0.25f * v672;","lines":[{"file":"std/shading.stet","number":121},{"file":"site/src/picture/water.stet","number":36},{"file":"site/src/picture/map.stet","number":36},{"file":"site/src/picture/map.stet","number":29}],"flow":"next","traits":[],"vectors":[]},{"name":"multiply","text":"let v674 = 0.55f * v672;","lines":[{"file":"std/shading.stet","number":121},{"file":"site/src/picture/water.stet","number":36},{"file":"site/src/picture/map.stet","number":36},{"file":"site/src/picture/map.stet","number":29}],"flow":"next","traits":[],"vectors":[]},{"name":"multiply","text":"let v675 = 0.9f * v672;","lines":[{"file":"std/shading.stet","number":121},{"file":"site/src/picture/water.stet","number":36},{"file":"site/src/picture/map.stet","number":36},{"file":"site/src/picture/map.stet","number":29}],"flow":"next","traits":[],"vectors":[]},{"name":"add","text":"let v676 = v626 + v673;","lines":[{"file":"std/shading.stet","number":121},{"file":"site/src/picture/water.stet","number":36},{"file":"site/src/picture/map.stet","number":36},{"file":"site/src/picture/map.stet","number":29}],"flow":"next","traits":[],"vectors":[]},{"name":"add","text":"let v677 = v627 + v674;","lines":[{"file":"std/shading.stet","number":121},{"file":"site/src/picture/water.stet","number":36},{"file":"site/src/picture/map.stet","number":36},{"file":"site/src/picture/map.stet","number":29}],"flow":"next","traits":[],"vectors":[]},{"name":"add","text":"let v678 = v628 + v675;","lines":[{"file":"std/shading.stet","number":121},{"file":"site/src/picture/water.stet","number":36},{"file":"site/src/picture/map.stet","number":36},{"file":"site/src/picture/map.stet","number":29}],"flow":"next","traits":[],"vectors":[]},{"name":"call","text":"let v680 = f4_smoothstep((-60f), (-12f), v278);","lines":[{"file":"site/src/picture/water.stet","number":59},{"file":"site/src/picture/water.stet","number":37},{"file":"site/src/picture/map.stet","number":36},{"file":"site/src/picture/map.stet","number":29}],"flow":"next","callee":"smoothstep","traits":[],"vectors":[]},{"name":"call","text":"let v682 = f4_smoothstep(0.16f, 0.62f, v155);","lines":[{"file":"site/src/picture/water.stet","number":59},{"file":"site/src/picture/water.stet","number":37},{"file":"site/src/picture/map.stet","number":36},{"file":"site/src/picture/map.stet","number":29}],"flow":"next","callee":"smoothstep","traits":[],"vectors":[]},{"name":"multiply","text":"let v683 = v680 * v682;","lines":[{"file":"site/src/picture/water.stet","number":59},{"file":"site/src/picture/water.stet","number":37},{"file":"site/src/picture/map.stet","number":36},{"file":"site/src/picture/map.stet","number":29}],"flow":"next","traits":[],"vectors":[]},{"name":"call","text":"let v685 = f4_smoothstep(0.5f, 0.2f, v158);","lines":[{"file":"site/src/picture/water.stet","number":60},{"file":"site/src/picture/water.stet","number":37},{"file":"site/src/picture/map.stet","number":36},{"file":"site/src/picture/map.stet","number":29}],"flow":"next","callee":"smoothstep","traits":[],"vectors":[]},{"name":"multiply","text":"let v686 = v683 * v685;","lines":[{"file":"site/src/picture/water.stet","number":59},{"file":"site/src/picture/water.stet","number":37},{"file":"site/src/picture/map.stet","number":36},{"file":"site/src/picture/map.stet","number":29}],"flow":"next","traits":[],"vectors":[]},{"name":"at_most","text":"let v687 = v686 <= 0f;","lines":[{"file":"site/src/picture/water.stet","number":61},{"file":"site/src/picture/water.stet","number":37},{"file":"site/src/picture/map.stet","number":36},{"file":"site/src/picture/map.stet","number":29}],"flow":"next","traits":[],"vectors":[]},{"name":"branch","text":"if v687","lines":[{"file":"site/src/picture/water.stet","number":61},{"file":"site/src/picture/water.stet","number":37},{"file":"site/src/picture/map.stet","number":36},{"file":"site/src/picture/map.stet","number":29}],"flow":{"branch":552},"traits":[],"vectors":[]},{"name":"floor","text":"let v688 = floor(v531);","lines":[{"file":"std/shading.stet","number":81},{"file":"site/src/picture/water.stet","number":62},{"file":"site/src/picture/water.stet","number":37},{"file":"site/src/picture/map.stet","number":36},{"file":"site/src/picture/map.stet","number":29}],"flow":"next","traits":[],"vectors":[]},{"name":"subtract","text":"let v689 = v531 - v688;","lines":[{"file":"std/shading.stet","number":81},{"file":"site/src/picture/water.stet","number":62},{"file":"site/src/picture/water.stet","number":37},{"file":"site/src/picture/map.stet","number":36},{"file":"site/src/picture/map.stet","number":29}],"flow":"next","traits":[],"vectors":[]},{"name":"multiply","text":"let v690 = v689 * v689;","lines":[{"file":"std/prelude/float_math.stet","number":995},{"file":"site/src/picture/water.stet","number":62},{"file":"site/src/picture/water.stet","number":37},{"file":"site/src/picture/map.stet","number":36},{"file":"site/src/picture/map.stet","number":29}],"flow":"next","traits":[],"vectors":[]},{"name":"multiply","text":"let v691 = v689 * v690;","lines":[{"file":"std/prelude/float_math.stet","number":1004},{"file":"site/src/picture/water.stet","number":62},{"file":"site/src/picture/water.stet","number":37},{"file":"site/src/picture/map.stet","number":36},{"file":"site/src/picture/map.stet","number":29}],"flow":"next","traits":[],"vectors":[]},{"name":"call","text":"let v693 = f4_smoothstep(1f, 0.92f, v689);","lines":[{"file":"site/src/picture/water.stet","number":62},{"file":"site/src/picture/water.stet","number":37},{"file":"site/src/picture/map.stet","number":36},{"file":"site/src/picture/map.stet","number":29}],"flow":"next","callee":"smoothstep","traits":[],"vectors":[]},{"name":"multiply","text":"let v694 = v691 * v693;","lines":[{"file":"site/src/picture/water.stet","number":62},{"file":"site/src/picture/water.stet","number":37},{"file":"site/src/picture/map.stet","number":36},{"file":"site/src/picture/map.stet","number":29}],"flow":"next","traits":[],"vectors":[]},{"name":"multiply","text":"let v695 = v29 * 1.5f;","lines":[{"file":"std/prelude/compiler_support.stet","number":352},{"file":"std/vectors.stet","number":22},{"file":"site/src/picture/water.stet","number":63},{"file":"site/src/picture/water.stet","number":37},{"file":"site/src/picture/map.stet","number":36},{"file":"site/src/picture/map.stet","number":29}],"flow":"next","traits":[],"vectors":[]},{"name":"multiply","text":"let v696 = v30 * 1.5f;","lines":[{"file":"std/prelude/compiler_support.stet","number":352},{"file":"std/vectors.stet","number":22},{"file":"site/src/picture/water.stet","number":63},{"file":"site/src/picture/water.stet","number":37},{"file":"site/src/picture/map.stet","number":36},{"file":"site/src/picture/map.stet","number":29}],"flow":"next","traits":[],"vectors":[]},{"name":"multiply","text":"let v697 = sent.a4 * 0.5f;","lines":[{"file":"site/src/picture/water.stet","number":63},{"file":"site/src/picture/water.stet","number":37},{"file":"site/src/picture/map.stet","number":36},{"file":"site/src/picture/map.stet","number":29}],"flow":"next","traits":[],"vectors":[]},{"name":"multiply","text":"let v698 = sent.a5 * v697;","lines":[{"file":"std/prelude/compiler_support.stet","number":352},{"file":"std/vectors.stet","number":22},{"file":"site/src/picture/water.stet","number":63},{"file":"site/src/picture/water.stet","number":37},{"file":"site/src/picture/map.stet","number":36},{"file":"site/src/picture/map.stet","number":29}],"flow":"next","traits":[],"vectors":[]},{"name":"multiply","text":"let v699 = sent.a6 * v697;","lines":[{"file":"std/prelude/compiler_support.stet","number":352},{"file":"std/vectors.stet","number":22},{"file":"site/src/picture/water.stet","number":63},{"file":"site/src/picture/water.stet","number":37},{"file":"site/src/picture/map.stet","number":36},{"file":"site/src/picture/map.stet","number":29}],"flow":"next","traits":[],"vectors":[]},{"name":"subtract","text":"let v700 = v695 - v698;","lines":[{"file":"std/prelude/compiler_support.stet","number":186},{"file":"std/vectors.stet","number":22},{"file":"site/src/picture/water.stet","number":63},{"file":"site/src/picture/water.stet","number":37},{"file":"site/src/picture/map.stet","number":36},{"file":"site/src/picture/map.stet","number":29}],"flow":"next","traits":[],"vectors":[]},{"name":"subtract","text":"let v701 = v696 - v699;","lines":[{"file":"std/prelude/compiler_support.stet","number":186},{"file":"std/vectors.stet","number":22},{"file":"site/src/picture/water.stet","number":63},{"file":"site/src/picture/water.stet","number":37},{"file":"site/src/picture/map.stet","number":36},{"file":"site/src/picture/map.stet","number":29}],"flow":"next","traits":[],"vectors":[]},{"name":"call","text":"let v703 = f6_mottle(v700, v701);","lines":[{"file":"site/src/picture/water.stet","number":63},{"file":"site/src/picture/water.stet","number":37},{"file":"site/src/picture/map.stet","number":36},{"file":"site/src/picture/map.stet","number":29}],"flow":"next","callee":"mottle","traits":[],"vectors":[]},{"name":"multiply","text":"let v704 = v694 * 1.2f;","lines":[{"file":"site/src/picture/water.stet","number":64},{"file":"site/src/picture/water.stet","number":37},{"file":"site/src/picture/map.stet","number":36},{"file":"site/src/picture/map.stet","number":29}],"flow":"next","traits":[],"vectors":[]},{"name":"add","text":"let v705 = 0.55f + v704;","lines":[{"file":"site/src/picture/water.stet","number":64},{"file":"site/src/picture/water.stet","number":37},{"file":"site/src/picture/map.stet","number":36},{"file":"site/src/picture/map.stet","number":29}],"flow":"next","traits":[],"vectors":[]},{"name":"multiply","text":"let v706 = v686 * v705;","lines":[{"file":"site/src/picture/water.stet","number":64},{"file":"site/src/picture/water.stet","number":37},{"file":"site/src/picture/map.stet","number":36},{"file":"site/src/picture/map.stet","number":29}],"flow":"next","traits":[],"vectors":[]},{"name":"multiply","text":"let v707 = v706 * v703;","lines":[{"file":"site/src/picture/water.stet","number":64},{"file":"site/src/picture/water.stet","number":37},{"file":"site/src/picture/map.stet","number":36},{"file":"site/src/picture/map.stet","number":29}],"flow":"next","traits":[],"vectors":[]},{"name":"multiply","text":"let v708 = v707 * 1.7f;","lines":[{"file":"site/src/picture/water.stet","number":64},{"file":"site/src/picture/water.stet","number":37},{"file":"site/src/picture/map.stet","number":36},{"file":"site/src/picture/map.stet","number":29}],"flow":"next","traits":[],"vectors":[]},{"name":"call","text":"let v710 = f4_smoothstep(0.15f, 0.75f, v708);","lines":[{"file":"site/src/picture/water.stet","number":64},{"file":"site/src/picture/water.stet","number":37},{"file":"site/src/picture/map.stet","number":36},{"file":"site/src/picture/map.stet","number":29}],"flow":"next","callee":"smoothstep","traits":[],"vectors":[]},{"name":"multiply","text":"let v711 = v710 * 0.92f;","lines":[{"file":"site/src/picture/water.stet","number":64},{"file":"site/src/picture/water.stet","number":37},{"file":"site/src/picture/map.stet","number":36},{"file":"site/src/picture/map.stet","number":29}],"flow":"next","traits":[],"vectors":[]},{"name":"multiply","text":"let v713 = sent.a4 * 1.4f;","lines":[{"file":"site/src/picture/water.stet","number":69},{"file":"site/src/picture/water.stet","number":37},{"file":"site/src/picture/map.stet","number":36},{"file":"site/src/picture/map.stet","number":29}],"flow":"next","traits":[],"vectors":[]},{"name":"multiply","text":"let v714 = v29 * 0.4f;","lines":[{"file":"std/prelude/compiler_support.stet","number":352},{"file":"std/vectors.stet","number":22},{"file":"site/src/picture/water.stet","number":69},{"file":"site/src/picture/water.stet","number":37},{"file":"site/src/picture/map.stet","number":36},{"file":"site/src/picture/map.stet","number":29}],"flow":"next","traits":[],"vectors":[]},{"name":"multiply","text":"let v715 = v30 * 0.4f;","lines":[{"file":"std/prelude/compiler_support.stet","number":352},{"file":"std/vectors.stet","number":22},{"file":"site/src/picture/water.stet","number":69},{"file":"site/src/picture/water.stet","number":37},{"file":"site/src/picture/map.stet","number":36},{"file":"site/src/picture/map.stet","number":29}],"flow":"next","traits":[],"vectors":[]},{"name":"call","text":"let v717 = f2_noise(v714, v715);","lines":[{"file":"site/src/picture/water.stet","number":69},{"file":"site/src/picture/water.stet","number":37},{"file":"site/src/picture/map.stet","number":36},{"file":"site/src/picture/map.stet","number":29}],"flow":"next","callee":"noise","traits":[],"vectors":[]},{"name":"multiply","text":"let v718 = v717 * 9f;","lines":[{"file":"site/src/picture/water.stet","number":69},{"file":"site/src/picture/water.stet","number":37},{"file":"site/src/picture/map.stet","number":36},{"file":"site/src/picture/map.stet","number":29}],"flow":"next","traits":[],"vectors":[]},{"name":"add","text":"let v719 = v713 + v718;","lines":[{"file":"site/src/picture/water.stet","number":69},{"file":"site/src/picture/water.stet","number":37},{"file":"site/src/picture/map.stet","number":36},{"file":"site/src/picture/map.stet","number":29}],"flow":"next","traits":[],"vectors":[]},{"name":"F32.sin","text":"let v721 = sin(v719);","lines":[{"file":"site/src/picture/water.stet","number":69},{"file":"site/src/picture/water.stet","number":37},{"file":"site/src/picture/map.stet","number":36},{"file":"site/src/picture/map.stet","number":29}],"flow":"next","traits":[],"vectors":[]},{"name":"multiply","text":"let v722 = 0.15f * v721;","lines":[{"file":"site/src/picture/water.stet","number":69},{"file":"site/src/picture/water.stet","number":37},{"file":"site/src/picture/map.stet","number":36},{"file":"site/src/picture/map.stet","number":29}],"flow":"next","traits":[],"vectors":[]},{"name":"add","text":"let v723 = 0.3f + v722;","lines":[{"file":"site/src/picture/water.stet","number":69},{"file":"site/src/picture/water.stet","number":37},{"file":"site/src/picture/map.stet","number":36},{"file":"site/src/picture/map.stet","number":29}],"flow":"next","traits":[],"vectors":[]},{"name":"divide","text":"let v724 = v500 / v723;","lines":[{"file":"site/src/picture/water.stet","number":70},{"file":"site/src/picture/water.stet","number":37},{"file":"site/src/picture/map.stet","number":36},{"file":"site/src/picture/map.stet","number":29}],"flow":"next","traits":[],"vectors":[]},{"name":"subtract","text":"let v725 = 1f - v724;","lines":[{"file":"site/src/picture/water.stet","number":70},{"file":"site/src/picture/water.stet","number":37},{"file":"site/src/picture/map.stet","number":36},{"file":"site/src/picture/map.stet","number":29}],"flow":"next","traits":[],"vectors":[]},{"name":"call","text":"let v727 = f1_saturate(v725);","lines":[{"file":"site/src/picture/water.stet","number":70},{"file":"site/src/picture/water.stet","number":37},{"file":"site/src/picture/map.stet","number":36},{"file":"site/src/picture/map.stet","number":29}],"flow":"next","callee":"saturate","traits":[],"vectors":[]},{"name":"multiply","text":"let v728 = v727 * 0.7f;","lines":[{"file":"site/src/picture/water.stet","number":70},{"file":"site/src/picture/water.stet","number":37},{"file":"site/src/picture/map.stet","number":36},{"file":"site/src/picture/map.stet","number":29}],"flow":"next","traits":[],"vectors":[]},{"name":"float_maximum","text":"let v729 = max(v712, v728);","lines":[{"file":"site/src/picture/water.stet","number":37},{"file":"site/src/picture/map.stet","number":36},{"file":"site/src/picture/map.stet","number":29}],"flow":"next","traits":[],"vectors":[]},{"name":"subtract","text":"let v730 = 0.95f - v676;","lines":[{"file":"std/shading.stet","number":121},{"file":"std/shading.stet","number":164},{"file":"site/src/picture/water.stet","number":37},{"file":"site/src/picture/map.stet","number":36},{"file":"site/src/picture/map.stet","number":29}],"flow":"next","traits":[],"vectors":[]},{"name":"subtract","text":"let v731 = 0.98f - v677;","lines":[{"file":"std/shading.stet","number":121},{"file":"std/shading.stet","number":164},{"file":"site/src/picture/water.stet","number":37},{"file":"site/src/picture/map.stet","number":36},{"file":"site/src/picture/map.stet","number":29}],"flow":"next","traits":[],"vectors":[]},{"name":"subtract","text":"let v732 = 1f - v678;","lines":[{"file":"std/shading.stet","number":121},{"file":"std/shading.stet","number":164},{"file":"site/src/picture/water.stet","number":37},{"file":"site/src/picture/map.stet","number":36},{"file":"site/src/picture/map.stet","number":29}],"flow":"next","traits":[],"vectors":[]},{"name":"multiply","text":"let v733 = v730 * v729;","lines":[{"file":"std/shading.stet","number":121},{"file":"std/shading.stet","number":164},{"file":"site/src/picture/water.stet","number":37},{"file":"site/src/picture/map.stet","number":36},{"file":"site/src/picture/map.stet","number":29}],"flow":"next","traits":[],"vectors":[]},{"name":"multiply","text":"let v734 = v731 * v729;","lines":[{"file":"std/shading.stet","number":121},{"file":"std/shading.stet","number":164},{"file":"site/src/picture/water.stet","number":37},{"file":"site/src/picture/map.stet","number":36},{"file":"site/src/picture/map.stet","number":29}],"flow":"next","traits":[],"vectors":[]},{"name":"multiply","text":"let v735 = v732 * v729;","lines":[{"file":"std/shading.stet","number":121},{"file":"std/shading.stet","number":164},{"file":"site/src/picture/water.stet","number":37},{"file":"site/src/picture/map.stet","number":36},{"file":"site/src/picture/map.stet","number":29}],"flow":"next","traits":[],"vectors":[]},{"name":"add","text":"let v736 = v676 + v733;","lines":[{"file":"std/shading.stet","number":121},{"file":"std/shading.stet","number":164},{"file":"site/src/picture/water.stet","number":37},{"file":"site/src/picture/map.stet","number":36},{"file":"site/src/picture/map.stet","number":29}],"flow":"next","traits":[],"vectors":[]},{"name":"add","text":"let v737 = v677 + v734;","lines":[{"file":"std/shading.stet","number":121},{"file":"std/shading.stet","number":164},{"file":"site/src/picture/water.stet","number":37},{"file":"site/src/picture/map.stet","number":36},{"file":"site/src/picture/map.stet","number":29}],"flow":"next","traits":[],"vectors":[]},{"name":"add","text":"let v738 = v678 + v735;","lines":[{"file":"std/shading.stet","number":121},{"file":"std/shading.stet","number":164},{"file":"site/src/picture/water.stet","number":37},{"file":"site/src/picture/map.stet","number":36},{"file":"site/src/picture/map.stet","number":29}],"flow":"next","traits":[],"vectors":[]},{"name":"page.output","text":"has_color = 1i;","lines":[{"file":"std/shading.stet","number":121},{"file":"std/shading.stet","number":164},{"file":"site/src/picture/water.stet","number":37},{"file":"site/src/picture/map.stet","number":36},{"file":"site/src/picture/map.stet","number":29}],"flow":"next","traits":[],"vectors":[]},{"name":"page.output","text":"output.color0[0] = v739;","lines":[{"file":"std/shading.stet","number":121},{"file":"std/shading.stet","number":164},{"file":"site/src/picture/water.stet","number":37},{"file":"site/src/picture/map.stet","number":36},{"file":"site/src/picture/map.stet","number":29}],"flow":"next","traits":[],"vectors":[]},{"name":"page.output","text":"output.color0[1] = v740;","lines":[{"file":"std/shading.stet","number":121},{"file":"std/shading.stet","number":164},{"file":"site/src/picture/water.stet","number":37},{"file":"site/src/picture/map.stet","number":36},{"file":"site/src/picture/map.stet","number":29}],"flow":"next","traits":[],"vectors":[]},{"name":"page.output","text":"output.color0[2] = v741;","lines":[{"file":"std/shading.stet","number":121},{"file":"std/shading.stet","number":164},{"file":"site/src/picture/water.stet","number":37},{"file":"site/src/picture/map.stet","number":36},{"file":"site/src/picture/map.stet","number":29}],"flow":"next","traits":[],"vectors":[]},{"name":"page.output","text":"output.color0[3] = 1f;","lines":[{"file":"std/shading.stet","number":121},{"file":"std/shading.stet","number":164},{"file":"site/src/picture/water.stet","number":37},{"file":"site/src/picture/map.stet","number":36},{"file":"site/src/picture/map.stet","number":29}],"flow":"next","traits":[],"vectors":[]},{"name":"return","text":"return ","lines":[{"file":"std/shading.stet","number":121},{"file":"std/shading.stet","number":164},{"file":"site/src/picture/water.stet","number":37},{"file":"site/src/picture/map.stet","number":36},{"file":"site/src/picture/map.stet","number":29}],"flow":"leave","traits":[],"vectors":[]}],"bytes":8737},{"name":"the function taps in the fragment stage of the draw at site/src/picture/map.stet:29","language":"WGSL","notes":["its shader has 10,139 bytes"],"instructions":[{"name":"subtract","text":"let v1 = v0 - 0.5f;","lines":[{"file":"site/src/picture/layer.stet","number":34}],"flow":"next","traits":[],"vectors":[]},{"name":"floor","text":"let v2 = floor(v1);","lines":[{"file":"std/shading.stet","number":39},{"file":"site/src/picture/layer.stet","number":34}],"flow":"next","traits":[],"vectors":[]},{"name":"subtract","text":"let v3 = v1 - v2;","lines":[{"file":"site/src/picture/layer.stet","number":35}],"flow":"next","traits":[],"vectors":[]},{"name":"subtract","text":"let v4 = 1f - v3;","lines":[{"file":"site/src/picture/layer.stet","number":36}],"flow":"next","traits":[],"vectors":[]},{"name":"multiply","text":"let v5 = v4 * v4;","lines":[{"file":"std/prelude/float_math.stet","number":995},{"file":"site/src/picture/layer.stet","number":36}],"flow":"next","traits":[],"vectors":[]},{"name":"multiply","text":"let v6 = v4 * v5;","lines":[{"file":"std/prelude/float_math.stet","number":1004},{"file":"site/src/picture/layer.stet","number":36}],"flow":"next","traits":[],"vectors":[]},{"name":"divide","text":"let v7 = v6 / 6f;","lines":[{"file":"site/src/picture/layer.stet","number":36}],"flow":"next","traits":[],"vectors":[]},{"name":"multiply","text":"let v8 = 6f * v3;","lines":[{"file":"site/src/picture/layer.stet","number":36}],"flow":"next","traits":[],"vectors":[]},{"name":"multiply","text":"let v9 = v8 * v3;","lines":[{"file":"site/src/picture/layer.stet","number":36}],"flow":"next","traits":[],"vectors":[]},{"name":"subtract","text":"let v10 = 4f - v9;","lines":[{"file":"site/src/picture/layer.stet","number":36}],"flow":"next","traits":[],"vectors":[]},{"name":"multiply","text":"let v11 = v3 * v3;","lines":[{"file":"std/prelude/float_math.stet","number":995},{"file":"site/src/picture/layer.stet","number":36}],"flow":"next","traits":[],"vectors":[]},{"name":"multiply","text":"let v12 = v3 * v11;","lines":[{"file":"std/prelude/float_math.stet","number":1004},{"file":"site/src/picture/layer.stet","number":36}],"flow":"next","traits":[],"vectors":[]},{"name":"multiply","text":"let v13 = 3f * v12;","lines":[{"file":"site/src/picture/layer.stet","number":36}],"flow":"next","traits":[],"vectors":[]},{"name":"add","text":"let v14 = v10 + v13;","lines":[{"file":"site/src/picture/layer.stet","number":36}],"flow":"next","traits":[],"vectors":[]},{"name":"divide","text":"let v15 = v14 / 6f;","lines":[{"file":"site/src/picture/layer.stet","number":36}],"flow":"next","traits":[],"vectors":[]},{"name":"divide","text":"let v16 = v12 / 6f;","lines":[{"file":"site/src/picture/layer.stet","number":36}],"flow":"next","traits":[],"vectors":[]},{"name":"subtract","text":"let v17 = 1f - v7;","lines":[{"file":"site/src/picture/layer.stet","number":37}],"flow":"next","traits":[],"vectors":[]},{"name":"subtract","text":"let v18 = v17 - v15;","lines":[{"file":"site/src/picture/layer.stet","number":37}],"flow":"next","traits":[],"vectors":[]},{"name":"subtract","text":"let v19 = v2 - 0.5f;","lines":[{"file":"site/src/picture/layer.stet","number":39}],"flow":"next","traits":[],"vectors":[]},{"name":"subtract","text":"let v20 = 1f - v18;","lines":[{"file":"site/src/picture/layer.stet","number":39}],"flow":"next","traits":[],"vectors":[]},{"name":"divide","text":"let v21 = v15 / v20;","lines":[{"file":"site/src/picture/layer.stet","number":39}],"flow":"next","traits":[],"vectors":[]},{"name":"add","text":"let v22 = v19 + v21;","lines":[{"file":"site/src/picture/layer.stet","number":39}],"flow":"next","traits":[],"vectors":[]},{"name":"divide","text":"let v23 = v22 / 160f;","lines":[{"file":"site/src/picture/layer.stet","number":39}],"flow":"next","traits":[],"vectors":[]},{"name":"add","text":"let v24 = v2 + 1.5f;","lines":[{"file":"site/src/picture/layer.stet","number":40}],"flow":"next","traits":[],"vectors":[]},{"name":"divide","text":"let v25 = v16 / v18;","lines":[{"file":"site/src/picture/layer.stet","number":40}],"flow":"next","traits":[],"vectors":[]},{"name":"add","text":"let v26 = v24 + v25;","lines":[{"file":"site/src/picture/layer.stet","number":40}],"flow":"next","traits":[],"vectors":[]},{"name":"divide","text":"let v27 = v26 / 160f;","lines":[{"file":"site/src/picture/layer.stet","number":40}],"flow":"next","traits":[],"vectors":[]},{"name":"return","text":"return v23, v27, v18","lines":[{"file":"site/src/picture/layer.stet","number":40}],"flow":"leave","traits":[],"vectors":[]}],"bytes":283},{"name":"the function mottle in the fragment stage of the draw at site/src/picture/map.stet:29","language":"WGSL","notes":["its shader has 10,139 bytes"],"instructions":[{"name":"multiply","text":"let v2 = v0 * 0.8f;","lines":[{"file":"std/prelude/compiler_support.stet","number":352},{"file":"std/vectors.stet","number":95},{"file":"std/vectors.stet","number":277},{"file":"site/src/picture/scene.stet","number":11}],"flow":"next","traits":[],"vectors":[]},{"name":"multiply","text":"let v3 = v1 * 0.8f;","lines":[{"file":"std/prelude/compiler_support.stet","number":352},{"file":"std/vectors.stet","number":95},{"file":"std/vectors.stet","number":277},{"file":"site/src/picture/scene.stet","number":11}],"flow":"next","traits":[],"vectors":[]},{"name":"negate","text":"let v4 = -v1;","lines":[{"file":"std/prelude/compiler_support.stet","number":190},{"file":"std/vectors.stet","number":273},{"file":"std/vectors.stet","number":277},{"file":"site/src/picture/scene.stet","number":11}],"flow":"next","traits":[],"vectors":[]},{"name":"multiply","text":"let v5 = v4 * 0.6f;","lines":[{"file":"std/prelude/compiler_support.stet","number":352},{"file":"std/vectors.stet","number":95},{"file":"std/vectors.stet","number":277},{"file":"site/src/picture/scene.stet","number":11}],"flow":"next","traits":[],"vectors":[]},{"name":"multiply","text":"let v6 = v0 * 0.6f;","lines":[{"file":"std/prelude/compiler_support.stet","number":352},{"file":"std/vectors.stet","number":95},{"file":"std/vectors.stet","number":277},{"file":"site/src/picture/scene.stet","number":11}],"flow":"next","traits":[],"vectors":[]},{"name":"add","text":"let v7 = v2 + v5;","lines":[{"file":"std/prelude/compiler_support.stet","number":185},{"file":"std/vectors.stet","number":22},{"file":"std/vectors.stet","number":277},{"file":"site/src/picture/scene.stet","number":11}],"flow":"next","traits":[],"vectors":[]},{"name":"add","text":"let v8 = v3 + v6;","lines":[{"file":"std/prelude/compiler_support.stet","number":185},{"file":"std/vectors.stet","number":22},{"file":"std/vectors.stet","number":277},{"file":"site/src/picture/scene.stet","number":11}],"flow":"next","traits":[],"vectors":[]},{"name":"call","text":"let v10 = f2_noise(v7, v8);","lines":[{"file":"std/prelude/compiler_support.stet","number":185},{"file":"std/vectors.stet","number":22},{"file":"std/vectors.stet","number":277},{"file":"site/src/picture/scene.stet","number":11}],"flow":"next","callee":"noise","traits":[],"vectors":[]},{"name":"multiply","text":"let v11 = v10 * 0.5f;","lines":[{"file":"site/src/picture/scene.stet","number":11}],"flow":"next","traits":[],"vectors":[]},{"name":"multiply","text":"let v12 = v0 * 2.1f;","lines":[{"file":"std/prelude/compiler_support.stet","number":352},{"file":"std/vectors.stet","number":22},{"file":"site/src/picture/scene.stet","number":11}],"flow":"next","traits":[],"vectors":[]},{"name":"multiply","text":"let v13 = v1 * 2.1f;","lines":[{"file":"std/prelude/compiler_support.stet","number":352},{"file":"std/vectors.stet","number":22},{"file":"site/src/picture/scene.stet","number":11}],"flow":"next","traits":[],"vectors":[]},{"name":"call","text":"let v15 = f2_noise(v12, v13);","lines":[{"file":"std/prelude/compiler_support.stet","number":352},{"file":"std/vectors.stet","number":22},{"file":"site/src/picture/scene.stet","number":11}],"flow":"next","callee":"noise","traits":[],"vectors":[]},{"name":"multiply","text":"let v16 = v15 * 0.3f;","lines":[{"file":"site/src/picture/scene.stet","number":11}],"flow":"next","traits":[],"vectors":[]},{"name":"add","text":"let v17 = v11 + v16;","lines":[{"file":"site/src/picture/scene.stet","number":11}],"flow":"next","traits":[],"vectors":[]},{"name":"multiply","text":"let v18 = v7 * (-4.3f);","lines":[{"file":"std/prelude/compiler_support.stet","number":352},{"file":"std/vectors.stet","number":22},{"file":"site/src/picture/scene.stet","number":11}],"flow":"next","traits":[],"vectors":[]},{"name":"multiply","text":"let v19 = v8 * (-4.3f);","lines":[{"file":"std/prelude/compiler_support.stet","number":352},{"file":"std/vectors.stet","number":22},{"file":"site/src/picture/scene.stet","number":11}],"flow":"next","traits":[],"vectors":[]},{"name":"call","text":"let v21 = f2_noise(v18, v19);","lines":[{"file":"std/prelude/compiler_support.stet","number":352},{"file":"std/vectors.stet","number":22},{"file":"site/src/picture/scene.stet","number":11}],"flow":"next","callee":"noise","traits":[],"vectors":[]},{"name":"multiply","text":"let v22 = v21 * 0.2f;","lines":[{"file":"site/src/picture/scene.stet","number":11}],"flow":"next","traits":[],"vectors":[]},{"name":"add","text":"let v23 = v17 + v22;","lines":[{"file":"site/src/picture/scene.stet","number":11}],"flow":"next","traits":[],"vectors":[]},{"name":"return","text":"return v23","lines":[{"file":"site/src/picture/scene.stet","number":11}],"flow":"leave","traits":[],"vectors":[]}],"bytes":218},{"name":"the function patches in the fragment stage of the draw at site/src/picture/map.stet:29","language":"WGSL","notes":["its shader has 10,139 bytes"],"instructions":[{"name":"multiply","text":"let v2 = v0 * 0.75f;","lines":[{"file":"site/src/picture/ground.stet","number":33}],"flow":"next","traits":[],"vectors":[]},{"name":"add","text":"let v3 = v2 + 0.1f;","lines":[{"file":"site/src/picture/ground.stet","number":33}],"flow":"next","traits":[],"vectors":[]},{"name":"subtract","text":"let v4 = v3 - v1;","lines":[{"file":"site/src/picture/ground.stet","number":33}],"flow":"next","traits":[],"vectors":[]},{"name":"call","text":"let v6 = f4_smoothstep((-0.07f), 0.07f, v4);","lines":[{"file":"site/src/picture/ground.stet","number":33}],"flow":"next","callee":"smoothstep","traits":[],"vectors":[]},{"name":"call","text":"let v8 = f4_smoothstep(0f, 0.08f, v0);","lines":[{"file":"site/src/picture/ground.stet","number":33}],"flow":"next","callee":"smoothstep","traits":[],"vectors":[]},{"name":"multiply","text":"let v9 = v6 * v8;","lines":[{"file":"site/src/picture/ground.stet","number":33}],"flow":"next","traits":[],"vectors":[]},{"name":"return","text":"return v9","lines":[{"file":"site/src/picture/ground.stet","number":33}],"flow":"leave","traits":[],"vectors":[]}],"bytes":88},{"name":"the function smoothstep in the fragment stage of the draw at site/src/picture/map.stet:29","language":"WGSL","notes":["its shader has 10,139 bytes"],"instructions":[{"name":"subtract","text":"let v3 = v2 - v0;","lines":[{"file":"std/shading.stet","number":76}],"flow":"next","traits":[],"vectors":[]},{"name":"subtract","text":"let v4 = v1 - v0;","lines":[{"file":"std/shading.stet","number":76}],"flow":"next","traits":[],"vectors":[]},{"name":"divide","text":"let v5 = v3 / v4;","lines":[{"file":"std/shading.stet","number":76}],"flow":"next","traits":[],"vectors":[]},{"name":"call","text":"let v7 = f1_saturate(v5);","lines":[{"file":"std/shading.stet","number":76}],"flow":"next","callee":"saturate","traits":[],"vectors":[]},{"name":"multiply","text":"let v8 = v7 * v7;","lines":[{"file":"std/shading.stet","number":77}],"flow":"next","traits":[],"vectors":[]},{"name":"multiply","text":"let v9 = 2f * v7;","lines":[{"file":"std/shading.stet","number":77}],"flow":"next","traits":[],"vectors":[]},{"name":"subtract","text":"let v10 = 3f - v9;","lines":[{"file":"std/shading.stet","number":77}],"flow":"next","traits":[],"vectors":[]},{"name":"multiply","text":"let v11 = v8 * v10;","lines":[{"file":"std/shading.stet","number":77}],"flow":"next","traits":[],"vectors":[]},{"name":"return","text":"return v11","lines":[{"file":"std/shading.stet","number":77}],"flow":"leave","traits":[],"vectors":[]}],"bytes":84},{"name":"the function random_of in the fragment stage of the draw at site/src/picture/map.stet:29","language":"WGSL","notes":["its shader has 10,139 bytes"],"instructions":[{"name":"add","text":"let v1 = v0 + 1u;","lines":[],"flow":"next","traits":[],"vectors":[]},{"name":"multiply","text":"let v2 = v1 * 2654435761u;","lines":[],"flow":"next","traits":[],"vectors":[]},{"name":"shift_right","text":"let v3 = v2 >> 15u;","lines":[],"flow":"next","traits":[],"vectors":[]},{"name":"bit_xor","text":"let v4 = v2 ^ v3;","lines":[],"flow":"next","traits":[],"vectors":[]},{"name":"multiply","text":"let v5 = v4 * 739982445u;","lines":[],"flow":"next","traits":[],"vectors":[]},{"name":"shift_right","text":"let v6 = v5 >> 12u;","lines":[],"flow":"next","traits":[],"vectors":[]},{"name":"bit_xor","text":"let v7 = v5 ^ v6;","lines":[],"flow":"next","traits":[],"vectors":[]},{"name":"multiply","text":"let v8 = v7 * 695872825u;","lines":[],"flow":"next","traits":[],"vectors":[]},{"name":"shift_right","text":"let v9 = v8 >> 15u;","lines":[],"flow":"next","traits":[],"vectors":[]},{"name":"bit_xor","text":"let v10 = v8 ^ v9;","lines":[],"flow":"next","traits":[],"vectors":[]},{"name":"shift_right","text":"let v11 = v10 >> 8u;","lines":[],"flow":"next","traits":[],"vectors":[]},{"name":"convert","text":"let v12 = f32(v11);","lines":[{"file":"std/shading.stet","number":96}],"flow":"next","traits":[],"vectors":[]},{"name":"multiply","text":"let v13 = v12 * (5.9604645e-8f);","lines":[{"file":"std/shading.stet","number":96}],"flow":"next","traits":[],"vectors":[]},{"name":"return","text":"return v13","lines":[{"file":"std/shading.stet","number":96}],"flow":"leave","traits":[],"vectors":[]}],"bytes":151},{"name":"the function noise in the fragment stage of the draw at site/src/picture/map.stet:29","language":"WGSL","notes":["its shader has 10,139 bytes"],"instructions":[{"name":"floor","text":"let v2 = floor(v0);","lines":[{"file":"std/shading.stet","number":102}],"flow":"next","traits":[],"vectors":[]},{"name":"floor","text":"let v3 = floor(v1);","lines":[{"file":"std/shading.stet","number":102}],"flow":"next","traits":[],"vectors":[]},{"name":"gpu.clamp_to_i32","text":"let v6 = clamp_f32_to_i32(v2, i32(-16777216), 16777216i);","lines":[{"file":"std/shading.stet","number":102}],"flow":"next","traits":[],"vectors":[]},{"name":"convert","text":"let v7 = u32(v6);","lines":[{"file":"std/shading.stet","number":102}],"flow":"next","traits":[],"vectors":[]},{"name":"gpu.clamp_to_i32","text":"let v10 = clamp_f32_to_i32(v3, i32(-16777216), 16777216i);","lines":[{"file":"std/shading.stet","number":102}],"flow":"next","traits":[],"vectors":[]},{"name":"convert","text":"let v11 = u32(v10);","lines":[{"file":"std/shading.stet","number":102}],"flow":"next","traits":[],"vectors":[]},{"name":"multiply","text":"let v12 = v11 * 1664525u;","lines":[{"file":"std/shading.stet","number":102}],"flow":"next","traits":[],"vectors":[]},{"name":"add","text":"let v13 = v7 + v12;","lines":[{"file":"std/shading.stet","number":102}],"flow":"next","traits":[],"vectors":[]},{"name":"subtract","text":"let v14 = v0 - v2;","lines":[{"file":"std/shading.stet","number":104}],"flow":"next","traits":[],"vectors":[]},{"name":"call","text":"let v16 = f4_smoothstep(0f, 1f, v14);","lines":[{"file":"std/shading.stet","number":104}],"flow":"next","callee":"smoothstep","traits":[],"vectors":[]},{"name":"subtract","text":"let v17 = v1 - v3;","lines":[{"file":"std/shading.stet","number":104}],"flow":"next","traits":[],"vectors":[]},{"name":"call","text":"let v19 = f4_smoothstep(0f, 1f, v17);","lines":[{"file":"std/shading.stet","number":104}],"flow":"next","callee":"smoothstep","traits":[],"vectors":[]},{"name":"call","text":"let v21 = f3_random_of(v13);","lines":[{"file":"std/shading.stet","number":104}],"flow":"next","callee":"random_of","traits":[],"vectors":[]},{"name":"add","text":"let v22 = v13 + 1u;","lines":[{"file":"std/shading.stet","number":104}],"flow":"next","traits":[],"vectors":[]},{"name":"call","text":"let v24 = f3_random_of(v22);","lines":[{"file":"std/shading.stet","number":104}],"flow":"next","callee":"random_of","traits":[],"vectors":[]},{"name":"subtract","text":"let v25 = v24 - v21;","lines":[{"file":"std/shading.stet","number":53}],"flow":"next","traits":[],"vectors":[]},{"name":"multiply","text":"let v26 = v25 * v16;","lines":[{"file":"std/shading.stet","number":53}],"flow":"next","traits":[],"vectors":[]},{"name":"add","text":"let v27 = v21 + v26;","lines":[{"file":"std/shading.stet","number":53}],"flow":"next","traits":[],"vectors":[]},{"name":"add","text":"let v28 = v13 + 1664525u;","lines":[{"file":"std/shading.stet","number":53}],"flow":"next","traits":[],"vectors":[]},{"name":"call","text":"let v30 = f3_random_of(v28);","lines":[{"file":"std/shading.stet","number":53}],"flow":"next","callee":"random_of","traits":[],"vectors":[]},{"name":"add","text":"let v31 = v28 + 1u;","lines":[{"file":"std/shading.stet","number":53}],"flow":"next","traits":[],"vectors":[]},{"name":"call","text":"let v33 = f3_random_of(v31);","lines":[{"file":"std/shading.stet","number":53}],"flow":"next","callee":"random_of","traits":[],"vectors":[]},{"name":"subtract","text":"let v34 = v33 - v30;","lines":[{"file":"std/shading.stet","number":53}],"flow":"next","traits":[],"vectors":[]},{"name":"multiply","text":"let v35 = v34 * v16;","lines":[{"file":"std/shading.stet","number":53}],"flow":"next","traits":[],"vectors":[]},{"name":"add","text":"let v36 = v30 + v35;","lines":[{"file":"std/shading.stet","number":53}],"flow":"next","traits":[],"vectors":[]},{"name":"subtract","text":"let v37 = v36 - v27;","lines":[{"file":"std/shading.stet","number":53}],"flow":"next","traits":[],"vectors":[]},{"name":"multiply","text":"let v38 = v37 * v19;","lines":[{"file":"std/shading.stet","number":53}],"flow":"next","traits":[],"vectors":[]},{"name":"add","text":"let v39 = v27 + v38;","lines":[{"file":"std/shading.stet","number":53}],"flow":"next","traits":[],"vectors":[]},{"name":"return","text":"return v39","lines":[{"file":"std/shading.stet","number":53}],"flow":"leave","traits":[],"vectors":[]}],"bytes":380},{"name":"the function saturate in the fragment stage of the draw at site/src/picture/map.stet:29","language":"WGSL","notes":["its shader has 10,139 bytes"],"instructions":[{"name":"page.greater","text":"let v8 = max(v0, 0f);","lines":[],"flow":"next","traits":[],"vectors":[]},{"name":"page.lesser","text":"let v10 = min(v8, 1f);","lines":[],"flow":"next","traits":[],"vectors":[]},{"name":"return","text":"return v10","lines":[],"flow":"leave","traits":[],"vectors":[]}],"bytes":28},{"name":"the loop at site/src/picture/layer.stet:17","language":"WGSL","notes":["its shader has 1,886 bytes"],"instructions":[{"name":"multiply","text":"let v7 = i * 4i;","lines":[],"flow":"next","traits":[],"vectors":[]},{"name":"page.read","text":"let v9 = b0[v7];","lines":[],"flow":"next","traits":[],"vectors":[]},{"name":"add","text":"let v10 = v7 + 1i;","lines":[],"flow":"next","traits":[],"vectors":[]},{"name":"page.read","text":"let v12 = b0[v10];","lines":[],"flow":"next","traits":[],"vectors":[]},{"name":"add","text":"let v13 = v7 + 2i;","lines":[],"flow":"next","traits":[],"vectors":[]},{"name":"page.read","text":"let v15 = b0[v13];","lines":[],"flow":"next","traits":[],"vectors":[]},{"name":"add","text":"let v16 = v7 + 3i;","lines":[],"flow":"next","traits":[],"vectors":[]},{"name":"page.read","text":"let v18 = b0[v16];","lines":[],"flow":"next","traits":[],"vectors":[]},{"name":"convert","text":"let v19 = u32(i);","lines":[],"flow":"next","traits":[],"vectors":[]},{"name":"convert","text":"let v20 = u32(sent.a2);","lines":[],"flow":"next","traits":[],"vectors":[]},{"name":"remainder","text":"let v21 = hidden(v19) % v20;","lines":[],"flow":"next","traits":["division"],"vectors":[]},{"name":"convert","text":"let v22 = i32(v21);","lines":[],"flow":"next","traits":[],"vectors":[]},{"name":"divide","text":"let v23 = hidden(v19) / v20;","lines":[],"flow":"next","traits":["division"],"vectors":[]},{"name":"convert","text":"let v24 = i32(v23);","lines":[],"flow":"next","traits":[],"vectors":[]},{"name":"subtract","text":"let v25 = v22 - 1i;","lines":[{"file":"site/src/picture/survey.stet","number":54},{"file":"site/src/picture/layer.stet","number":17}],"flow":"next","traits":[],"vectors":[]},{"name":"minimum","text":"let v26 = min(v24, 159i);","lines":[{"file":"site/src/picture/gpu_field.stet","number":11},{"file":"site/src/picture/survey.stet","number":54},{"file":"site/src/picture/layer.stet","number":17}],"flow":"next","traits":[],"vectors":[]},{"name":"multiply","text":"let v27 = v26 * 160i;","lines":[{"file":"site/src/picture/gpu_field.stet","number":11},{"file":"site/src/picture/survey.stet","number":54},{"file":"site/src/picture/layer.stet","number":17}],"flow":"next","traits":[],"vectors":[]},{"name":"minimum","text":"let v28 = min(v25, 159i);","lines":[{"file":"site/src/picture/gpu_field.stet","number":11},{"file":"site/src/picture/survey.stet","number":54},{"file":"site/src/picture/layer.stet","number":17}],"flow":"next","traits":[],"vectors":[]},{"name":"maximum","text":"let v29 = max(v28, 0i);","lines":[{"file":"site/src/picture/gpu_field.stet","number":11},{"file":"site/src/picture/survey.stet","number":54},{"file":"site/src/picture/layer.stet","number":17}],"flow":"next","traits":[],"vectors":[]},{"name":"add","text":"let v30 = v27 + v29;","lines":[{"file":"site/src/picture/gpu_field.stet","number":11},{"file":"site/src/picture/survey.stet","number":54},{"file":"site/src/picture/layer.stet","number":17}],"flow":"next","traits":[],"vectors":[]},{"name":"is_below","text":"let v31 = u32(v30) < u32(sent.a3);","lines":[{"file":"site/src/picture/gpu_field.stet","number":11},{"file":"site/src/picture/survey.stet","number":54},{"file":"site/src/picture/layer.stet","number":17}],"flow":"next","traits":[],"vectors":[]},{"name":"check","text":"check(v31); // Index","lines":[{"file":"site/src/picture/gpu_field.stet","number":11},{"file":"site/src/picture/survey.stet","number":54},{"file":"site/src/picture/layer.stet","number":17}],"flow":"guard","traits":[],"vectors":[]},{"name":"page.read","text":"let v34 = b1[v30];","lines":[{"file":"site/src/picture/gpu_field.stet","number":11},{"file":"site/src/picture/survey.stet","number":54},{"file":"site/src/picture/layer.stet","number":17}],"flow":"next","traits":[],"vectors":[]},{"name":"add","text":"let v35 = v22 + 1i;","lines":[{"file":"site/src/picture/survey.stet","number":54},{"file":"site/src/picture/layer.stet","number":17}],"flow":"next","traits":[],"vectors":[]},{"name":"minimum","text":"let v36 = min(v35, 159i);","lines":[{"file":"site/src/picture/gpu_field.stet","number":11},{"file":"site/src/picture/survey.stet","number":54},{"file":"site/src/picture/layer.stet","number":17}],"flow":"next","traits":[],"vectors":[]},{"name":"add","text":"let v37 = v27 + v36;","lines":[{"file":"site/src/picture/gpu_field.stet","number":11},{"file":"site/src/picture/survey.stet","number":54},{"file":"site/src/picture/layer.stet","number":17}],"flow":"next","traits":[],"vectors":[]},{"name":"is_below","text":"let v38 = u32(v37) < u32(sent.a3);","lines":[{"file":"site/src/picture/gpu_field.stet","number":11},{"file":"site/src/picture/survey.stet","number":54},{"file":"site/src/picture/layer.stet","number":17}],"flow":"next","traits":[],"vectors":[]},{"name":"check","text":"check(v38); // Index","lines":[{"file":"site/src/picture/gpu_field.stet","number":11},{"file":"site/src/picture/survey.stet","number":54},{"file":"site/src/picture/layer.stet","number":17}],"flow":"guard","traits":[],"vectors":[]},{"name":"page.read","text":"let v41 = b1[v37];","lines":[{"file":"site/src/picture/gpu_field.stet","number":11},{"file":"site/src/picture/survey.stet","number":54},{"file":"site/src/picture/layer.stet","number":17}],"flow":"next","traits":[],"vectors":[]},{"name":"subtract","text":"let v42 = v34 - v41;","lines":[{"file":"site/src/picture/survey.stet","number":54},{"file":"site/src/picture/layer.stet","number":17}],"flow":"next","traits":[],"vectors":[]},{"name":"divide","text":"let v43 = v42 / 120f;","lines":[{"file":"site/src/picture/survey.stet","number":54},{"file":"site/src/picture/layer.stet","number":17}],"flow":"next","traits":[],"vectors":[]},{"name":"subtract","text":"let v44 = v24 - 1i;","lines":[{"file":"site/src/picture/survey.stet","number":55},{"file":"site/src/picture/layer.stet","number":17}],"flow":"next","traits":[],"vectors":[]},{"name":"minimum","text":"let v45 = min(v44, 159i);","lines":[{"file":"site/src/picture/gpu_field.stet","number":11},{"file":"site/src/picture/survey.stet","number":55},{"file":"site/src/picture/layer.stet","number":17}],"flow":"next","traits":[],"vectors":[]},{"name":"maximum","text":"let v46 = max(v45, 0i);","lines":[{"file":"site/src/picture/gpu_field.stet","number":11},{"file":"site/src/picture/survey.stet","number":55},{"file":"site/src/picture/layer.stet","number":17}],"flow":"next","traits":[],"vectors":[]},{"name":"multiply","text":"let v47 = v46 * 160i;","lines":[{"file":"site/src/picture/gpu_field.stet","number":11},{"file":"site/src/picture/survey.stet","number":55},{"file":"site/src/picture/layer.stet","number":17}],"flow":"next","traits":[],"vectors":[]},{"name":"minimum","text":"let v48 = min(v22, 159i);","lines":[{"file":"site/src/picture/gpu_field.stet","number":11},{"file":"site/src/picture/survey.stet","number":55},{"file":"site/src/picture/layer.stet","number":17}],"flow":"next","traits":[],"vectors":[]},{"name":"add","text":"let v49 = v47 + v48;","lines":[{"file":"site/src/picture/gpu_field.stet","number":11},{"file":"site/src/picture/survey.stet","number":55},{"file":"site/src/picture/layer.stet","number":17}],"flow":"next","traits":[],"vectors":[]},{"name":"page.read","text":"let v51 = b1[v49];","lines":[{"file":"site/src/picture/gpu_field.stet","number":11},{"file":"site/src/picture/survey.stet","number":55},{"file":"site/src/picture/layer.stet","number":17}],"flow":"next","traits":[],"vectors":[]},{"name":"add","text":"let v52 = v24 + 1i;","lines":[{"file":"site/src/picture/survey.stet","number":55},{"file":"site/src/picture/layer.stet","number":17}],"flow":"next","traits":[],"vectors":[]},{"name":"minimum","text":"let v53 = min(v52, 159i);","lines":[{"file":"site/src/picture/gpu_field.stet","number":11},{"file":"site/src/picture/survey.stet","number":55},{"file":"site/src/picture/layer.stet","number":17}],"flow":"next","traits":[],"vectors":[]},{"name":"multiply","text":"let v54 = v53 * 160i;","lines":[{"file":"site/src/picture/gpu_field.stet","number":11},{"file":"site/src/picture/survey.stet","number":55},{"file":"site/src/picture/layer.stet","number":17}],"flow":"next","traits":[],"vectors":[]},{"name":"add","text":"let v55 = v54 + v48;","lines":[{"file":"site/src/picture/gpu_field.stet","number":11},{"file":"site/src/picture/survey.stet","number":55},{"file":"site/src/picture/layer.stet","number":17}],"flow":"next","traits":[],"vectors":[]},{"name":"is_below","text":"let v56 = u32(v55) < u32(sent.a3);","lines":[{"file":"site/src/picture/gpu_field.stet","number":11},{"file":"site/src/picture/survey.stet","number":55},{"file":"site/src/picture/layer.stet","number":17}],"flow":"next","traits":[],"vectors":[]},{"name":"check","text":"check(v56); // Index","lines":[{"file":"site/src/picture/gpu_field.stet","number":11},{"file":"site/src/picture/survey.stet","number":55},{"file":"site/src/picture/layer.stet","number":17}],"flow":"guard","traits":[],"vectors":[]},{"name":"page.read","text":"let v59 = b1[v55];","lines":[{"file":"site/src/picture/gpu_field.stet","number":11},{"file":"site/src/picture/survey.stet","number":55},{"file":"site/src/picture/layer.stet","number":17}],"flow":"next","traits":[],"vectors":[]},{"name":"subtract","text":"let v60 = v51 - v59;","lines":[{"file":"site/src/picture/survey.stet","number":55},{"file":"site/src/picture/layer.stet","number":17}],"flow":"next","traits":[],"vectors":[]},{"name":"divide","text":"let v61 = v60 / 120f;","lines":[{"file":"site/src/picture/survey.stet","number":55},{"file":"site/src/picture/layer.stet","number":17}],"flow":"next","traits":[],"vectors":[]},{"name":"add","text":"let v62 = v27 + v48;","lines":[{"file":"site/src/picture/gpu_field.stet","number":11},{"file":"site/src/picture/survey.stet","number":56},{"file":"site/src/picture/layer.stet","number":17}],"flow":"next","traits":[],"vectors":[]},{"name":"page.read","text":"let v64 = b1[v62];","lines":[{"file":"site/src/picture/gpu_field.stet","number":11},{"file":"site/src/picture/survey.stet","number":56},{"file":"site/src/picture/layer.stet","number":17}],"flow":"next","traits":[],"vectors":[]},{"name":"negate","text":"let v65 = -v64;","lines":[{"file":"site/src/picture/survey.stet","number":56},{"file":"site/src/picture/layer.stet","number":17}],"flow":"next","traits":[],"vectors":[]},{"name":"less","text":"let v66 = 0f < v65;","lines":[{"file":"site/src/picture/survey.stet","number":136},{"file":"site/src/picture/survey.stet","number":56},{"file":"site/src/picture/layer.stet","number":17}],"flow":"next","traits":[],"vectors":[]},{"name":"less","text":"let v67 = v65 < 0f;","lines":[{"file":"site/src/picture/survey.stet","number":136},{"file":"site/src/picture/survey.stet","number":56},{"file":"site/src/picture/layer.stet","number":17}],"flow":"next","traits":[],"vectors":[]},{"name":"select","text":"let v68 = select(0f, (-1f), v67);","lines":[{"file":"site/src/picture/survey.stet","number":136},{"file":"site/src/picture/survey.stet","number":56},{"file":"site/src/picture/layer.stet","number":17}],"flow":"next","traits":[],"vectors":[]},{"name":"select","text":"let v69 = select(v68, 1f, v66);","lines":[{"file":"site/src/picture/survey.stet","number":136},{"file":"site/src/picture/survey.stet","number":56},{"file":"site/src/picture/layer.stet","number":17}],"flow":"next","traits":[],"vectors":[]},{"name":"absolute","text":"let v70 = abs(v65);","lines":[{"file":"std/shading.stet","number":38},{"file":"site/src/picture/survey.stet","number":136},{"file":"site/src/picture/survey.stet","number":56},{"file":"site/src/picture/layer.stet","number":17}],"flow":"next","traits":[],"vectors":[]},{"name":"divide","text":"let v71 = v70 / 3f;","lines":[{"file":"site/src/picture/survey.stet","number":136},{"file":"site/src/picture/survey.stet","number":56},{"file":"site/src/picture/layer.stet","number":17}],"flow":"next","traits":[],"vectors":[]},{"name":"add","text":"let v72 = 1f + v71;","lines":[{"file":"site/src/picture/survey.stet","number":136},{"file":"site/src/picture/survey.stet","number":56},{"file":"site/src/picture/layer.stet","number":17}],"flow":"next","traits":[],"vectors":[]},{"name":"F32.ln","text":"let v74 = log(v72);","lines":[{"file":"site/src/picture/survey.stet","number":136},{"file":"site/src/picture/survey.stet","number":56},{"file":"site/src/picture/layer.stet","number":17}],"flow":"next","traits":[],"vectors":[]},{"name":"multiply","text":"let v75 = v69 * v74;","lines":[{"file":"site/src/picture/survey.stet","number":136},{"file":"site/src/picture/survey.stet","number":56},{"file":"site/src/picture/layer.stet","number":17}],"flow":"next","traits":[],"vectors":[]},{"name":"is_below","text":"let v76 = u32(v62) < u32(sent.a3);","lines":[{"file":"site/src/picture/gpu_field.stet","number":11},{"file":"site/src/picture/survey.stet","number":92},{"file":"site/src/picture/survey.stet","number":56},{"file":"site/src/picture/layer.stet","number":17}],"flow":"next","traits":[],"vectors":[]},{"name":"check","text":"check(v76); // Index","lines":[{"file":"site/src/picture/gpu_field.stet","number":11},{"file":"site/src/picture/survey.stet","number":92},{"file":"site/src/picture/survey.stet","number":56},{"file":"site/src/picture/layer.stet","number":17}],"flow":"guard","traits":[],"vectors":[]},{"name":"float_minimum","text":"let v78 = min(v64, 0f);","lines":[{"file":"site/src/picture/survey.stet","number":92},{"file":"site/src/picture/survey.stet","number":56},{"file":"site/src/picture/layer.stet","number":17}],"flow":"next","traits":[],"vectors":[]},{"name":"less","text":"let v81 = v80 < 12i;","lines":[{"file":"site/src/picture/survey.stet","number":94},{"file":"site/src/picture/survey.stet","number":56},{"file":"site/src/picture/layer.stet","number":17}],"flow":"next","traits":[],"vectors":[]},{"name":"branch","text":"unless v81","lines":[{"file":"site/src/picture/survey.stet","number":94},{"file":"site/src/picture/survey.stet","number":56},{"file":"site/src/picture/layer.stet","number":17}],"flow":{"branch":81},"traits":[],"vectors":[]},{"name":"subtract","text":"let v82 = v22 - v80;","lines":[{"file":"site/src/picture/survey.stet","number":95},{"file":"site/src/picture/survey.stet","number":56},{"file":"site/src/picture/layer.stet","number":17}],"flow":"next","traits":[],"vectors":[]},{"name":"subtract","text":"let v83 = v24 - v80;","lines":[{"file":"site/src/picture/survey.stet","number":95},{"file":"site/src/picture/survey.stet","number":56},{"file":"site/src/picture/layer.stet","number":17}],"flow":"next","traits":[],"vectors":[]},{"name":"minimum","text":"let v84 = min(v83, 159i);","lines":[{"file":"site/src/picture/gpu_field.stet","number":11},{"file":"site/src/picture/survey.stet","number":95},{"file":"site/src/picture/survey.stet","number":56},{"file":"site/src/picture/layer.stet","number":17}],"flow":"next","traits":[],"vectors":[]},{"name":"maximum","text":"let v85 = max(v84, 0i);","lines":[{"file":"site/src/picture/gpu_field.stet","number":11},{"file":"site/src/picture/survey.stet","number":95},{"file":"site/src/picture/survey.stet","number":56},{"file":"site/src/picture/layer.stet","number":17}],"flow":"next","traits":[],"vectors":[]},{"name":"multiply","text":"let v86 = v85 * 160i;","lines":[{"file":"site/src/picture/gpu_field.stet","number":11},{"file":"site/src/picture/survey.stet","number":95},{"file":"site/src/picture/survey.stet","number":56},{"file":"site/src/picture/layer.stet","number":17}],"flow":"next","traits":[],"vectors":[]},{"name":"minimum","text":"let v87 = min(v82, 159i);","lines":[{"file":"site/src/picture/gpu_field.stet","number":11},{"file":"site/src/picture/survey.stet","number":95},{"file":"site/src/picture/survey.stet","number":56},{"file":"site/src/picture/layer.stet","number":17}],"flow":"next","traits":[],"vectors":[]},{"name":"maximum","text":"let v88 = max(v87, 0i);","lines":[{"file":"site/src/picture/gpu_field.stet","number":11},{"file":"site/src/picture/survey.stet","number":95},{"file":"site/src/picture/survey.stet","number":56},{"file":"site/src/picture/layer.stet","number":17}],"flow":"next","traits":[],"vectors":[]},{"name":"add","text":"let v89 = v86 + v88;","lines":[{"file":"site/src/picture/gpu_field.stet","number":11},{"file":"site/src/picture/survey.stet","number":95},{"file":"site/src/picture/survey.stet","number":56},{"file":"site/src/picture/layer.stet","number":17}],"flow":"next","traits":[],"vectors":[]},{"name":"is_below","text":"let v90 = u32(v89) < u32(sent.a3);","lines":[{"file":"site/src/picture/gpu_field.stet","number":11},{"file":"site/src/picture/survey.stet","number":95},{"file":"site/src/picture/survey.stet","number":56},{"file":"site/src/picture/layer.stet","number":17}],"flow":"next","traits":[],"vectors":[]},{"name":"check","text":"check(v90); // Index","lines":[{"file":"site/src/picture/gpu_field.stet","number":11},{"file":"site/src/picture/survey.stet","number":95},{"file":"site/src/picture/survey.stet","number":56},{"file":"site/src/picture/layer.stet","number":17}],"flow":"guard","traits":[],"vectors":[]},{"name":"page.read","text":"let v93 = b1[v89];","lines":[{"file":"site/src/picture/gpu_field.stet","number":11},{"file":"site/src/picture/survey.stet","number":95},{"file":"site/src/picture/survey.stet","number":56},{"file":"site/src/picture/layer.stet","number":17}],"flow":"next","traits":[],"vectors":[]},{"name":"subtract","text":"let v94 = v78 - v93;","lines":[{"file":"site/src/picture/survey.stet","number":95},{"file":"site/src/picture/survey.stet","number":56},{"file":"site/src/picture/layer.stet","number":17}],"flow":"next","traits":[],"vectors":[]},{"name":"convert","text":"let v95 = f32(v80);","lines":[{"file":"site/src/picture/survey.stet","number":95},{"file":"site/src/picture/survey.stet","number":56},{"file":"site/src/picture/layer.stet","number":17}],"flow":"next","traits":[],"vectors":[]},{"name":"divide","text":"let v96 = v94 / v95;","lines":[{"file":"site/src/picture/survey.stet","number":95},{"file":"site/src/picture/survey.stet","number":56},{"file":"site/src/picture/layer.stet","number":17}],"flow":"next","traits":[],"vectors":[]},{"name":"float_maximum","text":"let v97 = max(v79, v96);","lines":[{"file":"site/src/picture/survey.stet","number":95},{"file":"site/src/picture/survey.stet","number":56},{"file":"site/src/picture/layer.stet","number":17}],"flow":"next","traits":[],"vectors":[]},{"name":"add","text":"let v98 = v80 + 1i;","lines":[{"file":"site/src/picture/survey.stet","number":94},{"file":"site/src/picture/survey.stet","number":56},{"file":"site/src/picture/layer.stet","number":17}],"flow":"next","traits":[],"vectors":[]},{"name":"jump","text":"","lines":[{"file":"site/src/picture/survey.stet","number":94},{"file":"site/src/picture/survey.stet","number":56},{"file":"site/src/picture/layer.stet","number":17}],"flow":{"jump":62},"traits":[],"vectors":[]},{"name":"subtract","text":"let v99 = v79 - 16f;","lines":[{"file":"std/shading.stet","number":76},{"file":"site/src/picture/survey.stet","number":98},{"file":"site/src/picture/survey.stet","number":56},{"file":"site/src/picture/layer.stet","number":17}],"flow":"next","traits":[],"vectors":[]},{"name":"divide","text":"let v100 = v99 / (-11f);","lines":[{"file":"std/shading.stet","number":76},{"file":"site/src/picture/survey.stet","number":98},{"file":"site/src/picture/survey.stet","number":56},{"file":"site/src/picture/layer.stet","number":17}],"flow":"next","traits":[],"vectors":[]},{"name":"page.greater","text":"let v162 = max(v100, 0f);","lines":[{"file":"site/src/picture/survey.stet","number":98},{"file":"site/src/picture/survey.stet","number":56},{"file":"site/src/picture/layer.stet","number":17}],"flow":"next","traits":[],"vectors":[]},{"name":"page.lesser","text":"let v164 = min(v162, 1f);","lines":[{"file":"site/src/picture/survey.stet","number":98},{"file":"site/src/picture/survey.stet","number":56},{"file":"site/src/picture/layer.stet","number":17}],"flow":"next","traits":[],"vectors":[]},{"name":"multiply","text":"let v105 = v164 * v164;","lines":[{"file":"std/shading.stet","number":77},{"file":"site/src/picture/survey.stet","number":98},{"file":"site/src/picture/survey.stet","number":56},{"file":"site/src/picture/layer.stet","number":17}],"flow":"next","traits":[],"vectors":[]},{"name":"multiply","text":"let v106 = 2f * v164;","lines":[{"file":"std/shading.stet","number":77},{"file":"site/src/picture/survey.stet","number":98},{"file":"site/src/picture/survey.stet","number":56},{"file":"site/src/picture/layer.stet","number":17}],"flow":"next","traits":[],"vectors":[]},{"name":"subtract","text":"let v107 = 3f - v106;","lines":[{"file":"std/shading.stet","number":77},{"file":"site/src/picture/survey.stet","number":98},{"file":"site/src/picture/survey.stet","number":56},{"file":"site/src/picture/layer.stet","number":17}],"flow":"next","traits":[],"vectors":[]},{"name":"multiply","text":"let v108 = v105 * v107;","lines":[{"file":"std/shading.stet","number":77},{"file":"site/src/picture/survey.stet","number":98},{"file":"site/src/picture/survey.stet","number":56},{"file":"site/src/picture/layer.stet","number":17}],"flow":"next","traits":[],"vectors":[]},{"name":"subtract","text":"let v109 = v75 - v9;","lines":[{"file":"std/shading.stet","number":127},{"file":"std/shading.stet","number":169},{"file":"site/src/picture/layer.stet","number":17}],"flow":"next","traits":[],"vectors":[]},{"name":"subtract","text":"let v110 = v43 - v12;","lines":[{"file":"std/shading.stet","number":127},{"file":"std/shading.stet","number":169},{"file":"site/src/picture/layer.stet","number":17}],"flow":"next","traits":[],"vectors":[]},{"name":"subtract","text":"let v111 = v61 - v15;","lines":[{"file":"std/shading.stet","number":127},{"file":"std/shading.stet","number":169},{"file":"site/src/picture/layer.stet","number":17}],"flow":"next","traits":[],"vectors":[]},{"name":"subtract","text":"let v112 = v108 - v18;","lines":[{"file":"std/shading.stet","number":127},{"file":"std/shading.stet","number":169},{"file":"site/src/picture/layer.stet","number":17}],"flow":"next","traits":[],"vectors":[]},{"name":"multiply","text":"let v113 = v109 * sent.a1;","lines":[{"file":"std/shading.stet","number":127},{"file":"std/shading.stet","number":169},{"file":"site/src/picture/layer.stet","number":17}],"flow":"next","traits":[],"vectors":[]},{"name":"multiply","text":"let v114 = v110 * sent.a1;","lines":[{"file":"std/shading.stet","number":127},{"file":"std/shading.stet","number":169},{"file":"site/src/picture/layer.stet","number":17}],"flow":"next","traits":[],"vectors":[]},{"name":"multiply","text":"let v115 = v111 * sent.a1;","lines":[{"file":"std/shading.stet","number":127},{"file":"std/shading.stet","number":169},{"file":"site/src/picture/layer.stet","number":17}],"flow":"next","traits":[],"vectors":[]},{"name":"multiply","text":"let v116 = v112 * sent.a1;","lines":[{"file":"std/shading.stet","number":127},{"file":"std/shading.stet","number":169},{"file":"site/src/picture/layer.stet","number":17}],"flow":"next","traits":[],"vectors":[]},{"name":"add","text":"let v117 = v9 + v113;","lines":[{"file":"std/shading.stet","number":127},{"file":"std/shading.stet","number":169},{"file":"site/src/picture/layer.stet","number":17}],"flow":"next","traits":[],"vectors":[]},{"name":"add","text":"let v118 = v12 + v114;","lines":[{"file":"std/shading.stet","number":127},{"file":"std/shading.stet","number":169},{"file":"site/src/picture/layer.stet","number":17}],"flow":"next","traits":[],"vectors":[]},{"name":"add","text":"let v119 = v15 + v115;","lines":[{"file":"std/shading.stet","number":127},{"file":"std/shading.stet","number":169},{"file":"site/src/picture/layer.stet","number":17}],"flow":"next","traits":[],"vectors":[]},{"name":"add","text":"let v120 = v18 + v116;","lines":[{"file":"std/shading.stet","number":127},{"file":"std/shading.stet","number":169},{"file":"site/src/picture/layer.stet","number":17}],"flow":"next","traits":[],"vectors":[]},{"name":"page.write","text":"b0[v7] = v117;","lines":[{"file":"std/shading.stet","number":127},{"file":"std/shading.stet","number":169},{"file":"site/src/picture/layer.stet","number":17}],"flow":"next","traits":[],"vectors":[]},{"name":"page.write","text":"b0[v10] = v118;","lines":[{"file":"std/shading.stet","number":127},{"file":"std/shading.stet","number":169},{"file":"site/src/picture/layer.stet","number":17}],"flow":"next","traits":[],"vectors":[]},{"name":"page.write","text":"b0[v13] = v119;","lines":[{"file":"std/shading.stet","number":127},{"file":"std/shading.stet","number":169},{"file":"site/src/picture/layer.stet","number":17}],"flow":"next","traits":[],"vectors":[]},{"name":"page.write","text":"b0[v16] = v120;","lines":[{"file":"std/shading.stet","number":127},{"file":"std/shading.stet","number":169},{"file":"site/src/picture/layer.stet","number":17}],"flow":"next","traits":[],"vectors":[]},{"name":"return","text":"return ","lines":[{"file":"std/shading.stet","number":127},{"file":"std/shading.stet","number":169},{"file":"site/src/picture/layer.stet","number":17}],"flow":"leave","traits":[],"vectors":[]}],"bytes":1886},{"name":"the loop at site/src/picture/layer.stet:17","language":"WGSL","notes":["its shader has 1,460 bytes"],"instructions":[{"name":"multiply","text":"let v17 = i * 4i;","lines":[],"flow":"next","traits":[],"vectors":[]},{"name":"page.read","text":"let v19 = b0[v17];","lines":[],"flow":"next","traits":[],"vectors":[]},{"name":"add","text":"let v20 = v17 + 1i;","lines":[],"flow":"next","traits":[],"vectors":[]},{"name":"page.read","text":"let v22 = b0[v20];","lines":[],"flow":"next","traits":[],"vectors":[]},{"name":"add","text":"let v23 = v17 + 2i;","lines":[],"flow":"next","traits":[],"vectors":[]},{"name":"page.read","text":"let v25 = b0[v23];","lines":[],"flow":"next","traits":[],"vectors":[]},{"name":"add","text":"let v26 = v17 + 3i;","lines":[],"flow":"next","traits":[],"vectors":[]},{"name":"page.read","text":"let v28 = b0[v26];","lines":[],"flow":"next","traits":[],"vectors":[]},{"name":"convert","text":"let v29 = u32(i);","lines":[],"flow":"next","traits":[],"vectors":[]},{"name":"convert","text":"let v30 = u32(sent.a2);","lines":[],"flow":"next","traits":[],"vectors":[]},{"name":"remainder","text":"let v31 = hidden(v29) % v30;","lines":[],"flow":"next","traits":["division"],"vectors":[]},{"name":"convert","text":"let v32 = i32(v31);","lines":[],"flow":"next","traits":[],"vectors":[]},{"name":"divide","text":"let v33 = hidden(v29) / v30;","lines":[],"flow":"next","traits":["division"],"vectors":[]},{"name":"convert","text":"let v34 = i32(v33);","lines":[],"flow":"next","traits":[],"vectors":[]},{"name":"minimum","text":"let v35 = min(v34, 159i);","lines":[{"file":"site/src/picture/gpu_field.stet","number":11},{"file":"site/src/picture/survey.stet","number":64},{"file":"site/src/picture/layer.stet","number":17}],"flow":"next","traits":[],"vectors":[]},{"name":"multiply","text":"let v36 = v35 * 160i;","lines":[{"file":"site/src/picture/gpu_field.stet","number":11},{"file":"site/src/picture/survey.stet","number":64},{"file":"site/src/picture/layer.stet","number":17}],"flow":"next","traits":[],"vectors":[]},{"name":"minimum","text":"let v37 = min(v32, 159i);","lines":[{"file":"site/src/picture/gpu_field.stet","number":11},{"file":"site/src/picture/survey.stet","number":64},{"file":"site/src/picture/layer.stet","number":17}],"flow":"next","traits":[],"vectors":[]},{"name":"add","text":"let v38 = v36 + v37;","lines":[{"file":"site/src/picture/gpu_field.stet","number":11},{"file":"site/src/picture/survey.stet","number":64},{"file":"site/src/picture/layer.stet","number":17}],"flow":"next","traits":[],"vectors":[]},{"name":"is_below","text":"let v39 = u32(v38) < u32(sent.a3);","lines":[{"file":"site/src/picture/gpu_field.stet","number":11},{"file":"site/src/picture/survey.stet","number":64},{"file":"site/src/picture/layer.stet","number":17}],"flow":"next","traits":[],"vectors":[]},{"name":"check","text":"check(v39); // Index","lines":[{"file":"site/src/picture/gpu_field.stet","number":11},{"file":"site/src/picture/survey.stet","number":64},{"file":"site/src/picture/layer.stet","number":17}],"flow":"guard","traits":[],"vectors":[]},{"name":"page.read","text":"let v42 = b1[v38];","lines":[{"file":"site/src/picture/gpu_field.stet","number":11},{"file":"site/src/picture/survey.stet","number":64},{"file":"site/src/picture/layer.stet","number":17}],"flow":"next","traits":[],"vectors":[]},{"name":"subtract","text":"let v43 = sent.a4 - 1i;","lines":[{"file":"site/src/picture/survey.stet","number":64},{"file":"site/src/picture/layer.stet","number":17}],"flow":"next","traits":[],"vectors":[]},{"name":"minimum","text":"let v44 = min(v34, v43);","lines":[{"file":"site/src/picture/survey.stet","number":64},{"file":"site/src/picture/layer.stet","number":17}],"flow":"next","traits":[],"vectors":[]},{"name":"multiply","text":"let v45 = v44 * sent.a5;","lines":[{"file":"site/src/picture/survey.stet","number":64},{"file":"site/src/picture/layer.stet","number":17}],"flow":"next","traits":[],"vectors":[]},{"name":"subtract","text":"let v46 = sent.a5 - 1i;","lines":[{"file":"site/src/picture/survey.stet","number":64},{"file":"site/src/picture/layer.stet","number":17}],"flow":"next","traits":[],"vectors":[]},{"name":"minimum","text":"let v47 = min(v32, v46);","lines":[{"file":"site/src/picture/survey.stet","number":64},{"file":"site/src/picture/layer.stet","number":17}],"flow":"next","traits":[],"vectors":[]},{"name":"add","text":"let v48 = v45 + v47;","lines":[{"file":"site/src/picture/survey.stet","number":64},{"file":"site/src/picture/layer.stet","number":17}],"flow":"next","traits":[],"vectors":[]},{"name":"page.read","text":"let v50 = b2[v48];","lines":[{"file":"site/src/picture/survey.stet","number":64},{"file":"site/src/picture/layer.stet","number":17}],"flow":"next","traits":[],"vectors":[]},{"name":"is_below","text":"let v51 = u32(v38) < u32(sent.a6);","lines":[{"file":"site/src/picture/gpu_field.stet","number":11},{"file":"site/src/picture/survey.stet","number":64},{"file":"site/src/picture/layer.stet","number":17}],"flow":"next","traits":[],"vectors":[]},{"name":"check","text":"check(v51); // Index","lines":[{"file":"site/src/picture/gpu_field.stet","number":11},{"file":"site/src/picture/survey.stet","number":64},{"file":"site/src/picture/layer.stet","number":17}],"flow":"guard","traits":[],"vectors":[]},{"name":"page.read","text":"let v54 = b3[v38];","lines":[{"file":"site/src/picture/gpu_field.stet","number":11},{"file":"site/src/picture/survey.stet","number":64},{"file":"site/src/picture/layer.stet","number":17}],"flow":"next","traits":[],"vectors":[]},{"name":"is_below","text":"let v55 = u32(v38) < u32(sent.a7);","lines":[{"file":"site/src/picture/gpu_field.stet","number":11},{"file":"site/src/picture/survey.stet","number":64},{"file":"site/src/picture/layer.stet","number":17}],"flow":"next","traits":[],"vectors":[]},{"name":"check","text":"check(v55); // Index","lines":[{"file":"site/src/picture/gpu_field.stet","number":11},{"file":"site/src/picture/survey.stet","number":64},{"file":"site/src/picture/layer.stet","number":17}],"flow":"guard","traits":[],"vectors":[]},{"name":"page.read","text":"let v58 = b4[v38];","lines":[{"file":"site/src/picture/gpu_field.stet","number":11},{"file":"site/src/picture/survey.stet","number":64},{"file":"site/src/picture/layer.stet","number":17}],"flow":"next","traits":[],"vectors":[]},{"name":"subtract","text":"let v59 = v42 - v19;","lines":[{"file":"std/shading.stet","number":127},{"file":"std/shading.stet","number":169},{"file":"site/src/picture/layer.stet","number":17}],"flow":"next","traits":[],"vectors":[]},{"name":"subtract","text":"let v60 = v50 - v22;","lines":[{"file":"std/shading.stet","number":127},{"file":"std/shading.stet","number":169},{"file":"site/src/picture/layer.stet","number":17}],"flow":"next","traits":[],"vectors":[]},{"name":"subtract","text":"let v61 = v54 - v25;","lines":[{"file":"std/shading.stet","number":127},{"file":"std/shading.stet","number":169},{"file":"site/src/picture/layer.stet","number":17}],"flow":"next","traits":[],"vectors":[]},{"name":"subtract","text":"let v62 = v58 - v28;","lines":[{"file":"std/shading.stet","number":127},{"file":"std/shading.stet","number":169},{"file":"site/src/picture/layer.stet","number":17}],"flow":"next","traits":[],"vectors":[]},{"name":"multiply","text":"let v63 = v59 * sent.a1;","lines":[{"file":"std/shading.stet","number":127},{"file":"std/shading.stet","number":169},{"file":"site/src/picture/layer.stet","number":17}],"flow":"next","traits":[],"vectors":[]},{"name":"multiply","text":"let v64 = v60 * sent.a1;","lines":[{"file":"std/shading.stet","number":127},{"file":"std/shading.stet","number":169},{"file":"site/src/picture/layer.stet","number":17}],"flow":"next","traits":[],"vectors":[]},{"name":"multiply","text":"let v65 = v61 * sent.a1;","lines":[{"file":"std/shading.stet","number":127},{"file":"std/shading.stet","number":169},{"file":"site/src/picture/layer.stet","number":17}],"flow":"next","traits":[],"vectors":[]},{"name":"multiply","text":"let v66 = v62 * sent.a1;","lines":[{"file":"std/shading.stet","number":127},{"file":"std/shading.stet","number":169},{"file":"site/src/picture/layer.stet","number":17}],"flow":"next","traits":[],"vectors":[]},{"name":"add","text":"let v67 = v19 + v63;","lines":[{"file":"std/shading.stet","number":127},{"file":"std/shading.stet","number":169},{"file":"site/src/picture/layer.stet","number":17}],"flow":"next","traits":[],"vectors":[]},{"name":"add","text":"let v68 = v22 + v64;","lines":[{"file":"std/shading.stet","number":127},{"file":"std/shading.stet","number":169},{"file":"site/src/picture/layer.stet","number":17}],"flow":"next","traits":[],"vectors":[]},{"name":"add","text":"let v69 = v25 + v65;","lines":[{"file":"std/shading.stet","number":127},{"file":"std/shading.stet","number":169},{"file":"site/src/picture/layer.stet","number":17}],"flow":"next","traits":[],"vectors":[]},{"name":"add","text":"let v70 = v28 + v66;","lines":[{"file":"std/shading.stet","number":127},{"file":"std/shading.stet","number":169},{"file":"site/src/picture/layer.stet","number":17}],"flow":"next","traits":[],"vectors":[]},{"name":"page.write","text":"b0[v17] = v67;","lines":[{"file":"std/shading.stet","number":127},{"file":"std/shading.stet","number":169},{"file":"site/src/picture/layer.stet","number":17}],"flow":"next","traits":[],"vectors":[]},{"name":"page.write","text":"b0[v20] = v68;","lines":[{"file":"std/shading.stet","number":127},{"file":"std/shading.stet","number":169},{"file":"site/src/picture/layer.stet","number":17}],"flow":"next","traits":[],"vectors":[]},{"name":"page.write","text":"b0[v23] = v69;","lines":[{"file":"std/shading.stet","number":127},{"file":"std/shading.stet","number":169},{"file":"site/src/picture/layer.stet","number":17}],"flow":"next","traits":[],"vectors":[]},{"name":"page.write","text":"b0[v26] = v70;","lines":[{"file":"std/shading.stet","number":127},{"file":"std/shading.stet","number":169},{"file":"site/src/picture/layer.stet","number":17}],"flow":"next","traits":[],"vectors":[]},{"name":"return","text":"return ","lines":[{"file":"std/shading.stet","number":127},{"file":"std/shading.stet","number":169},{"file":"site/src/picture/layer.stet","number":17}],"flow":"leave","traits":[],"vectors":[]}],"bytes":1460},{"name":"the loop at site/src/picture/layer.stet:17","language":"WGSL","notes":["its shader has 1,246 bytes"],"instructions":[{"name":"multiply","text":"let v10 = i * 4i;","lines":[],"flow":"next","traits":[],"vectors":[]},{"name":"page.read","text":"let v12 = b0[v10];","lines":[],"flow":"next","traits":[],"vectors":[]},{"name":"add","text":"let v13 = v10 + 1i;","lines":[],"flow":"next","traits":[],"vectors":[]},{"name":"page.read","text":"let v15 = b0[v13];","lines":[],"flow":"next","traits":[],"vectors":[]},{"name":"add","text":"let v16 = v10 + 2i;","lines":[],"flow":"next","traits":[],"vectors":[]},{"name":"page.read","text":"let v18 = b0[v16];","lines":[],"flow":"next","traits":[],"vectors":[]},{"name":"add","text":"let v19 = v10 + 3i;","lines":[],"flow":"next","traits":[],"vectors":[]},{"name":"page.read","text":"let v21 = b0[v19];","lines":[],"flow":"next","traits":[],"vectors":[]},{"name":"convert","text":"let v22 = u32(i);","lines":[],"flow":"next","traits":[],"vectors":[]},{"name":"convert","text":"let v23 = u32(sent.a2);","lines":[],"flow":"next","traits":[],"vectors":[]},{"name":"remainder","text":"let v24 = hidden(v22) % v23;","lines":[],"flow":"next","traits":["division"],"vectors":[]},{"name":"convert","text":"let v25 = i32(v24);","lines":[],"flow":"next","traits":[],"vectors":[]},{"name":"divide","text":"let v26 = hidden(v22) / v23;","lines":[],"flow":"next","traits":["division"],"vectors":[]},{"name":"convert","text":"let v27 = i32(v26);","lines":[],"flow":"next","traits":[],"vectors":[]},{"name":"minimum","text":"let v28 = min(v27, 159i);","lines":[{"file":"site/src/picture/gpu_field.stet","number":11},{"file":"site/src/picture/survey.stet","number":75},{"file":"site/src/picture/layer.stet","number":17}],"flow":"next","traits":[],"vectors":[]},{"name":"multiply","text":"let v29 = v28 * 160i;","lines":[{"file":"site/src/picture/gpu_field.stet","number":11},{"file":"site/src/picture/survey.stet","number":75},{"file":"site/src/picture/layer.stet","number":17}],"flow":"next","traits":[],"vectors":[]},{"name":"minimum","text":"let v30 = min(v25, 159i);","lines":[{"file":"site/src/picture/gpu_field.stet","number":11},{"file":"site/src/picture/survey.stet","number":75},{"file":"site/src/picture/layer.stet","number":17}],"flow":"next","traits":[],"vectors":[]},{"name":"add","text":"let v31 = v29 + v30;","lines":[{"file":"site/src/picture/gpu_field.stet","number":11},{"file":"site/src/picture/survey.stet","number":75},{"file":"site/src/picture/layer.stet","number":17}],"flow":"next","traits":[],"vectors":[]},{"name":"is_below","text":"let v32 = u32(v31) < u32(sent.a3);","lines":[{"file":"site/src/picture/gpu_field.stet","number":11},{"file":"site/src/picture/survey.stet","number":75},{"file":"site/src/picture/layer.stet","number":17}],"flow":"next","traits":[],"vectors":[]},{"name":"check","text":"check(v32); // Index","lines":[{"file":"site/src/picture/gpu_field.stet","number":11},{"file":"site/src/picture/survey.stet","number":75},{"file":"site/src/picture/layer.stet","number":17}],"flow":"guard","traits":[],"vectors":[]},{"name":"page.read","text":"let v35 = b1[v31];","lines":[{"file":"site/src/picture/gpu_field.stet","number":11},{"file":"site/src/picture/survey.stet","number":75},{"file":"site/src/picture/layer.stet","number":17}],"flow":"next","traits":[],"vectors":[]},{"name":"is_below","text":"let v36 = u32(v31) < u32(sent.a4);","lines":[{"file":"site/src/picture/gpu_field.stet","number":11},{"file":"site/src/picture/survey.stet","number":75},{"file":"site/src/picture/layer.stet","number":17}],"flow":"next","traits":[],"vectors":[]},{"name":"check","text":"check(v36); // Index","lines":[{"file":"site/src/picture/gpu_field.stet","number":11},{"file":"site/src/picture/survey.stet","number":75},{"file":"site/src/picture/layer.stet","number":17}],"flow":"guard","traits":[],"vectors":[]},{"name":"page.read","text":"let v39 = b2[v31];","lines":[{"file":"site/src/picture/gpu_field.stet","number":11},{"file":"site/src/picture/survey.stet","number":75},{"file":"site/src/picture/layer.stet","number":17}],"flow":"next","traits":[],"vectors":[]},{"name":"divide","text":"let v40 = v39 / 150f;","lines":[{"file":"site/src/picture/survey.stet","number":75},{"file":"site/src/picture/layer.stet","number":17}],"flow":"next","traits":[],"vectors":[]},{"name":"square_root","text":"let v41 = sqrt(v40);","lines":[{"file":"std/shading.stet","number":41},{"file":"site/src/picture/survey.stet","number":75},{"file":"site/src/picture/layer.stet","number":17}],"flow":"next","traits":[],"vectors":[]},{"name":"page.greater","text":"let v74 = max(v41, 0f);","lines":[{"file":"site/src/picture/survey.stet","number":75},{"file":"site/src/picture/layer.stet","number":17}],"flow":"next","traits":[],"vectors":[]},{"name":"page.lesser","text":"let v76 = min(v74, 1f);","lines":[{"file":"site/src/picture/survey.stet","number":75},{"file":"site/src/picture/layer.stet","number":17}],"flow":"next","traits":[],"vectors":[]},{"name":"subtract","text":"let v46 = v35 - v12;","lines":[{"file":"std/shading.stet","number":127},{"file":"std/shading.stet","number":169},{"file":"site/src/picture/layer.stet","number":17}],"flow":"next","traits":[],"vectors":[]},{"name":"subtract","text":"let v47 = v76 - v15;","lines":[{"file":"std/shading.stet","number":127},{"file":"std/shading.stet","number":169},{"file":"site/src/picture/layer.stet","number":17}],"flow":"next","traits":[],"vectors":[]},{"name":"subtract","text":"let v48 = 0f - v18;","lines":[{"file":"std/shading.stet","number":127},{"file":"std/shading.stet","number":169},{"file":"site/src/picture/layer.stet","number":17}],"flow":"next","traits":[],"vectors":[]},{"name":"subtract","text":"let v49 = 0f - v21;","lines":[{"file":"std/shading.stet","number":127},{"file":"std/shading.stet","number":169},{"file":"site/src/picture/layer.stet","number":17}],"flow":"next","traits":[],"vectors":[]},{"name":"multiply","text":"let v50 = v46 * sent.a1;","lines":[{"file":"std/shading.stet","number":127},{"file":"std/shading.stet","number":169},{"file":"site/src/picture/layer.stet","number":17}],"flow":"next","traits":[],"vectors":[]},{"name":"multiply","text":"let v51 = v47 * sent.a1;","lines":[{"file":"std/shading.stet","number":127},{"file":"std/shading.stet","number":169},{"file":"site/src/picture/layer.stet","number":17}],"flow":"next","traits":[],"vectors":[]},{"name":"multiply","text":"let v52 = v48 * sent.a1;","lines":[{"file":"std/shading.stet","number":127},{"file":"std/shading.stet","number":169},{"file":"site/src/picture/layer.stet","number":17}],"flow":"next","traits":[],"vectors":[]},{"name":"multiply","text":"let v53 = v49 * sent.a1;","lines":[{"file":"std/shading.stet","number":127},{"file":"std/shading.stet","number":169},{"file":"site/src/picture/layer.stet","number":17}],"flow":"next","traits":[],"vectors":[]},{"name":"add","text":"let v54 = v12 + v50;","lines":[{"file":"std/shading.stet","number":127},{"file":"std/shading.stet","number":169},{"file":"site/src/picture/layer.stet","number":17}],"flow":"next","traits":[],"vectors":[]},{"name":"add","text":"let v55 = v15 + v51;","lines":[{"file":"std/shading.stet","number":127},{"file":"std/shading.stet","number":169},{"file":"site/src/picture/layer.stet","number":17}],"flow":"next","traits":[],"vectors":[]},{"name":"add","text":"let v56 = v18 + v52;","lines":[{"file":"std/shading.stet","number":127},{"file":"std/shading.stet","number":169},{"file":"site/src/picture/layer.stet","number":17}],"flow":"next","traits":[],"vectors":[]},{"name":"add","text":"let v57 = v21 + v53;","lines":[{"file":"std/shading.stet","number":127},{"file":"std/shading.stet","number":169},{"file":"site/src/picture/layer.stet","number":17}],"flow":"next","traits":[],"vectors":[]},{"name":"page.write","text":"b0[v10] = v54;","lines":[{"file":"std/shading.stet","number":127},{"file":"std/shading.stet","number":169},{"file":"site/src/picture/layer.stet","number":17}],"flow":"next","traits":[],"vectors":[]},{"name":"page.write","text":"b0[v13] = v55;","lines":[{"file":"std/shading.stet","number":127},{"file":"std/shading.stet","number":169},{"file":"site/src/picture/layer.stet","number":17}],"flow":"next","traits":[],"vectors":[]},{"name":"page.write","text":"b0[v16] = v56;","lines":[{"file":"std/shading.stet","number":127},{"file":"std/shading.stet","number":169},{"file":"site/src/picture/layer.stet","number":17}],"flow":"next","traits":[],"vectors":[]},{"name":"page.write","text":"b0[v19] = v57;","lines":[{"file":"std/shading.stet","number":127},{"file":"std/shading.stet","number":169},{"file":"site/src/picture/layer.stet","number":17}],"flow":"next","traits":[],"vectors":[]},{"name":"return","text":"return ","lines":[{"file":"std/shading.stet","number":127},{"file":"std/shading.stet","number":169},{"file":"site/src/picture/layer.stet","number":17}],"flow":"leave","traits":[],"vectors":[]}],"bytes":1246},{"name":"the loop at site/src/picture/layer.stet:19","language":"WGSL","notes":["its shader has 912 bytes"],"instructions":[{"name":"subtract","text":"let v11 = sent.a4 - 1i;","lines":[{"file":"site/src/picture/layer.stet","number":19}],"flow":"next","traits":[],"vectors":[]},{"name":"minimum","text":"let v12 = min(place[1], v11);","lines":[{"file":"site/src/picture/layer.stet","number":19}],"flow":"next","traits":[],"vectors":[]},{"name":"multiply","text":"let v13 = v12 * sent.a5;","lines":[{"file":"site/src/picture/layer.stet","number":19}],"flow":"next","traits":[],"vectors":[]},{"name":"subtract","text":"let v14 = sent.a5 - 1i;","lines":[{"file":"site/src/picture/layer.stet","number":19}],"flow":"next","traits":[],"vectors":[]},{"name":"minimum","text":"let v15 = min(place[0], v14);","lines":[{"file":"site/src/picture/layer.stet","number":19}],"flow":"next","traits":[],"vectors":[]},{"name":"add","text":"let v16 = v13 + v15;","lines":[{"file":"site/src/picture/layer.stet","number":19}],"flow":"next","traits":[],"vectors":[]},{"name":"multiply","text":"let v17 = v16 * 4i;","lines":[{"file":"site/src/picture/layer.stet","number":19}],"flow":"next","traits":[],"vectors":[]},{"name":"page.output","text":"has_color = 1i;","lines":[{"file":"site/src/picture/layer.stet","number":19}],"flow":"next","traits":[],"vectors":[]},{"name":"page.read","text":"let v20 = b0[v17 >> 2u][v17 & 3];","lines":[{"file":"site/src/picture/layer.stet","number":19}],"flow":"next","traits":[],"vectors":[]},{"name":"page.output","text":"output.color0[0] = v20;","lines":[{"file":"site/src/picture/layer.stet","number":19}],"flow":"next","traits":[],"vectors":[]},{"name":"add","text":"let v22 = v17 + 1i;","lines":[{"file":"site/src/picture/layer.stet","number":19}],"flow":"next","traits":[],"vectors":[]},{"name":"page.read","text":"let v24 = b0[v22 >> 2u][v22 & 3];","lines":[{"file":"site/src/picture/layer.stet","number":19}],"flow":"next","traits":[],"vectors":[]},{"name":"page.output","text":"output.color0[1] = v24;","lines":[{"file":"site/src/picture/layer.stet","number":19}],"flow":"next","traits":[],"vectors":[]},{"name":"add","text":"let v26 = v17 + 2i;","lines":[{"file":"site/src/picture/layer.stet","number":19}],"flow":"next","traits":[],"vectors":[]},{"name":"page.read","text":"let v28 = b0[v26 >> 2u][v26 & 3];","lines":[{"file":"site/src/picture/layer.stet","number":19}],"flow":"next","traits":[],"vectors":[]},{"name":"page.output","text":"output.color0[2] = v28;","lines":[{"file":"site/src/picture/layer.stet","number":19}],"flow":"next","traits":[],"vectors":[]},{"name":"add","text":"let v30 = v17 + 3i;","lines":[{"file":"site/src/picture/layer.stet","number":19}],"flow":"next","traits":[],"vectors":[]},{"name":"page.read","text":"let v32 = b0[v30 >> 2u][v30 & 3];","lines":[{"file":"site/src/picture/layer.stet","number":19}],"flow":"next","traits":[],"vectors":[]},{"name":"page.output","text":"output.color0[3] = v32;","lines":[{"file":"site/src/picture/layer.stet","number":19}],"flow":"next","traits":[],"vectors":[]},{"name":"return","text":"return ","lines":[{"file":"site/src/picture/layer.stet","number":19}],"flow":"leave","traits":[],"vectors":[]}],"bytes":912},{"name":"the loop at site/src/picture/layer.stet:17","language":"WGSL","notes":["its shader has 1,411 bytes"],"instructions":[{"name":"multiply","text":"let v16 = i * 4i;","lines":[],"flow":"next","traits":[],"vectors":[]},{"name":"page.read","text":"let v18 = b0[v16];","lines":[],"flow":"next","traits":[],"vectors":[]},{"name":"add","text":"let v19 = v16 + 1i;","lines":[],"flow":"next","traits":[],"vectors":[]},{"name":"page.read","text":"let v21 = b0[v19];","lines":[],"flow":"next","traits":[],"vectors":[]},{"name":"add","text":"let v22 = v16 + 2i;","lines":[],"flow":"next","traits":[],"vectors":[]},{"name":"page.read","text":"let v24 = b0[v22];","lines":[],"flow":"next","traits":[],"vectors":[]},{"name":"add","text":"let v25 = v16 + 3i;","lines":[],"flow":"next","traits":[],"vectors":[]},{"name":"page.read","text":"let v27 = b0[v25];","lines":[],"flow":"next","traits":[],"vectors":[]},{"name":"convert","text":"let v28 = u32(i);","lines":[],"flow":"next","traits":[],"vectors":[]},{"name":"convert","text":"let v29 = u32(sent.a2);","lines":[],"flow":"next","traits":[],"vectors":[]},{"name":"remainder","text":"let v30 = hidden(v28) % v29;","lines":[],"flow":"next","traits":["division"],"vectors":[]},{"name":"convert","text":"let v31 = i32(v30);","lines":[],"flow":"next","traits":[],"vectors":[]},{"name":"divide","text":"let v32 = hidden(v28) / v29;","lines":[],"flow":"next","traits":["division"],"vectors":[]},{"name":"convert","text":"let v33 = i32(v32);","lines":[],"flow":"next","traits":[],"vectors":[]},{"name":"minimum","text":"let v34 = min(v33, 159i);","lines":[{"file":"site/src/picture/gpu_field.stet","number":11},{"file":"site/src/picture/survey.stet","number":71},{"file":"site/src/picture/layer.stet","number":17}],"flow":"next","traits":[],"vectors":[]},{"name":"multiply","text":"let v35 = v34 * 160i;","lines":[{"file":"site/src/picture/gpu_field.stet","number":11},{"file":"site/src/picture/survey.stet","number":71},{"file":"site/src/picture/layer.stet","number":17}],"flow":"next","traits":[],"vectors":[]},{"name":"minimum","text":"let v36 = min(v31, 159i);","lines":[{"file":"site/src/picture/gpu_field.stet","number":11},{"file":"site/src/picture/survey.stet","number":71},{"file":"site/src/picture/layer.stet","number":17}],"flow":"next","traits":[],"vectors":[]},{"name":"add","text":"let v37 = v35 + v36;","lines":[{"file":"site/src/picture/gpu_field.stet","number":11},{"file":"site/src/picture/survey.stet","number":71},{"file":"site/src/picture/layer.stet","number":17}],"flow":"next","traits":[],"vectors":[]},{"name":"is_below","text":"let v38 = u32(v37) < u32(sent.a3);","lines":[{"file":"site/src/picture/gpu_field.stet","number":11},{"file":"site/src/picture/survey.stet","number":71},{"file":"site/src/picture/layer.stet","number":17}],"flow":"next","traits":[],"vectors":[]},{"name":"check","text":"check(v38); // Index","lines":[{"file":"site/src/picture/gpu_field.stet","number":11},{"file":"site/src/picture/survey.stet","number":71},{"file":"site/src/picture/layer.stet","number":17}],"flow":"guard","traits":[],"vectors":[]},{"name":"page.read","text":"let v41 = b1[v37];","lines":[{"file":"site/src/picture/gpu_field.stet","number":11},{"file":"site/src/picture/survey.stet","number":71},{"file":"site/src/picture/layer.stet","number":17}],"flow":"next","traits":[],"vectors":[]},{"name":"is_below","text":"let v42 = u32(v37) < u32(sent.a4);","lines":[{"file":"site/src/picture/gpu_field.stet","number":11},{"file":"site/src/picture/survey.stet","number":71},{"file":"site/src/picture/layer.stet","number":17}],"flow":"next","traits":[],"vectors":[]},{"name":"check","text":"check(v42); // Index","lines":[{"file":"site/src/picture/gpu_field.stet","number":11},{"file":"site/src/picture/survey.stet","number":71},{"file":"site/src/picture/layer.stet","number":17}],"flow":"guard","traits":[],"vectors":[]},{"name":"page.read","text":"let v45 = b2[v37];","lines":[{"file":"site/src/picture/gpu_field.stet","number":11},{"file":"site/src/picture/survey.stet","number":71},{"file":"site/src/picture/layer.stet","number":17}],"flow":"next","traits":[],"vectors":[]},{"name":"is_below","text":"let v46 = u32(v37) < u32(sent.a5);","lines":[{"file":"site/src/picture/gpu_field.stet","number":11},{"file":"site/src/picture/survey.stet","number":71},{"file":"site/src/picture/layer.stet","number":17}],"flow":"next","traits":[],"vectors":[]},{"name":"check","text":"check(v46); // Index","lines":[{"file":"site/src/picture/gpu_field.stet","number":11},{"file":"site/src/picture/survey.stet","number":71},{"file":"site/src/picture/layer.stet","number":17}],"flow":"guard","traits":[],"vectors":[]},{"name":"page.read","text":"let v49 = b3[v37];","lines":[{"file":"site/src/picture/gpu_field.stet","number":11},{"file":"site/src/picture/survey.stet","number":71},{"file":"site/src/picture/layer.stet","number":17}],"flow":"next","traits":[],"vectors":[]},{"name":"is_below","text":"let v50 = u32(v37) < u32(sent.a6);","lines":[{"file":"site/src/picture/gpu_field.stet","number":11},{"file":"site/src/picture/survey.stet","number":71},{"file":"site/src/picture/layer.stet","number":17}],"flow":"next","traits":[],"vectors":[]},{"name":"check","text":"check(v50); // Index","lines":[{"file":"site/src/picture/gpu_field.stet","number":11},{"file":"site/src/picture/survey.stet","number":71},{"file":"site/src/picture/layer.stet","number":17}],"flow":"guard","traits":[],"vectors":[]},{"name":"page.read","text":"let v53 = b4[v37];","lines":[{"file":"site/src/picture/gpu_field.stet","number":11},{"file":"site/src/picture/survey.stet","number":71},{"file":"site/src/picture/layer.stet","number":17}],"flow":"next","traits":[],"vectors":[]},{"name":"subtract","text":"let v54 = v41 - v18;","lines":[{"file":"std/shading.stet","number":127},{"file":"std/shading.stet","number":169},{"file":"site/src/picture/layer.stet","number":17}],"flow":"next","traits":[],"vectors":[]},{"name":"subtract","text":"let v55 = v45 - v21;","lines":[{"file":"std/shading.stet","number":127},{"file":"std/shading.stet","number":169},{"file":"site/src/picture/layer.stet","number":17}],"flow":"next","traits":[],"vectors":[]},{"name":"subtract","text":"let v56 = v49 - v24;","lines":[{"file":"std/shading.stet","number":127},{"file":"std/shading.stet","number":169},{"file":"site/src/picture/layer.stet","number":17}],"flow":"next","traits":[],"vectors":[]},{"name":"subtract","text":"let v57 = v53 - v27;","lines":[{"file":"std/shading.stet","number":127},{"file":"std/shading.stet","number":169},{"file":"site/src/picture/layer.stet","number":17}],"flow":"next","traits":[],"vectors":[]},{"name":"multiply","text":"let v58 = v54 * sent.a1;","lines":[{"file":"std/shading.stet","number":127},{"file":"std/shading.stet","number":169},{"file":"site/src/picture/layer.stet","number":17}],"flow":"next","traits":[],"vectors":[]},{"name":"multiply","text":"let v59 = v55 * sent.a1;","lines":[{"file":"std/shading.stet","number":127},{"file":"std/shading.stet","number":169},{"file":"site/src/picture/layer.stet","number":17}],"flow":"next","traits":[],"vectors":[]},{"name":"multiply","text":"let v60 = v56 * sent.a1;","lines":[{"file":"std/shading.stet","number":127},{"file":"std/shading.stet","number":169},{"file":"site/src/picture/layer.stet","number":17}],"flow":"next","traits":[],"vectors":[]},{"name":"multiply","text":"let v61 = v57 * sent.a1;","lines":[{"file":"std/shading.stet","number":127},{"file":"std/shading.stet","number":169},{"file":"site/src/picture/layer.stet","number":17}],"flow":"next","traits":[],"vectors":[]},{"name":"add","text":"let v62 = v18 + v58;","lines":[{"file":"std/shading.stet","number":127},{"file":"std/shading.stet","number":169},{"file":"site/src/picture/layer.stet","number":17}],"flow":"next","traits":[],"vectors":[]},{"name":"add","text":"let v63 = v21 + v59;","lines":[{"file":"std/shading.stet","number":127},{"file":"std/shading.stet","number":169},{"file":"site/src/picture/layer.stet","number":17}],"flow":"next","traits":[],"vectors":[]},{"name":"add","text":"let v64 = v24 + v60;","lines":[{"file":"std/shading.stet","number":127},{"file":"std/shading.stet","number":169},{"file":"site/src/picture/layer.stet","number":17}],"flow":"next","traits":[],"vectors":[]},{"name":"add","text":"let v65 = v27 + v61;","lines":[{"file":"std/shading.stet","number":127},{"file":"std/shading.stet","number":169},{"file":"site/src/picture/layer.stet","number":17}],"flow":"next","traits":[],"vectors":[]},{"name":"page.write","text":"b0[v16] = v62;","lines":[{"file":"std/shading.stet","number":127},{"file":"std/shading.stet","number":169},{"file":"site/src/picture/layer.stet","number":17}],"flow":"next","traits":[],"vectors":[]},{"name":"page.write","text":"b0[v19] = v63;","lines":[{"file":"std/shading.stet","number":127},{"file":"std/shading.stet","number":169},{"file":"site/src/picture/layer.stet","number":17}],"flow":"next","traits":[],"vectors":[]},{"name":"page.write","text":"b0[v22] = v64;","lines":[{"file":"std/shading.stet","number":127},{"file":"std/shading.stet","number":169},{"file":"site/src/picture/layer.stet","number":17}],"flow":"next","traits":[],"vectors":[]},{"name":"page.write","text":"b0[v25] = v65;","lines":[{"file":"std/shading.stet","number":127},{"file":"std/shading.stet","number":169},{"file":"site/src/picture/layer.stet","number":17}],"flow":"next","traits":[],"vectors":[]},{"name":"return","text":"return ","lines":[{"file":"std/shading.stet","number":127},{"file":"std/shading.stet","number":169},{"file":"site/src/picture/layer.stet","number":17}],"flow":"leave","traits":[],"vectors":[]}],"bytes":1411},{"name":"the loop at site/src/picture/crests.stet:19","language":"WGSL","notes":["its shader has 1,705 bytes"],"instructions":[{"name":"convert","text":"let v12 = u32(i);","lines":[],"flow":"next","traits":[],"vectors":[]},{"name":"convert","text":"let v13 = u32(sent.a3);","lines":[],"flow":"next","traits":[],"vectors":[]},{"name":"remainder","text":"let v14 = hidden(v12) % v13;","lines":[],"flow":"next","traits":["division"],"vectors":[]},{"name":"convert","text":"let v15 = i32(v14);","lines":[],"flow":"next","traits":[],"vectors":[]},{"name":"divide","text":"let v16 = hidden(v12) / v13;","lines":[],"flow":"next","traits":["division"],"vectors":[]},{"name":"convert","text":"let v17 = i32(v16);","lines":[],"flow":"next","traits":[],"vectors":[]},{"name":"subtract","text":"let v18 = v15 - 1i;","lines":[{"file":"site/src/picture/crests.stet","number":20}],"flow":"next","traits":[],"vectors":[]},{"name":"subtract","text":"let v19 = sent.a4 - 1i;","lines":[{"file":"site/src/picture/crests.stet","number":20}],"flow":"next","traits":[],"vectors":[]},{"name":"minimum","text":"let v20 = min(v17, v19);","lines":[{"file":"site/src/picture/crests.stet","number":20}],"flow":"next","traits":[],"vectors":[]},{"name":"multiply","text":"let v21 = v20 * sent.a5;","lines":[{"file":"site/src/picture/crests.stet","number":20}],"flow":"next","traits":[],"vectors":[]},{"name":"subtract","text":"let v22 = sent.a5 - 1i;","lines":[{"file":"site/src/picture/crests.stet","number":20}],"flow":"next","traits":[],"vectors":[]},{"name":"minimum","text":"let v23 = min(v18, v22);","lines":[{"file":"site/src/picture/crests.stet","number":20}],"flow":"next","traits":[],"vectors":[]},{"name":"maximum","text":"let v24 = max(v23, 0i);","lines":[{"file":"site/src/picture/crests.stet","number":20}],"flow":"next","traits":[],"vectors":[]},{"name":"add","text":"let v25 = v21 + v24;","lines":[{"file":"site/src/picture/crests.stet","number":20}],"flow":"next","traits":[],"vectors":[]},{"name":"page.read","text":"let v27 = b1[v25];","lines":[{"file":"site/src/picture/crests.stet","number":20}],"flow":"next","traits":[],"vectors":[]},{"name":"subtract","text":"let v28 = v27 - sent.a1;","lines":[{"file":"site/src/picture/crests.stet","number":20}],"flow":"next","traits":[],"vectors":[]},{"name":"add","text":"let v29 = v15 + 1i;","lines":[{"file":"site/src/picture/crests.stet","number":20}],"flow":"next","traits":[],"vectors":[]},{"name":"minimum","text":"let v30 = min(v29, v22);","lines":[{"file":"site/src/picture/crests.stet","number":20}],"flow":"next","traits":[],"vectors":[]},{"name":"add","text":"let v31 = v21 + v30;","lines":[{"file":"site/src/picture/crests.stet","number":20}],"flow":"next","traits":[],"vectors":[]},{"name":"page.read","text":"let v33 = b1[v31];","lines":[{"file":"site/src/picture/crests.stet","number":20}],"flow":"next","traits":[],"vectors":[]},{"name":"add","text":"let v34 = v33 + sent.a1;","lines":[{"file":"site/src/picture/crests.stet","number":20}],"flow":"next","traits":[],"vectors":[]},{"name":"float_minimum","text":"let v35 = min(v28, v34);","lines":[{"file":"site/src/picture/crests.stet","number":20}],"flow":"next","traits":[],"vectors":[]},{"name":"subtract","text":"let v36 = v17 - 1i;","lines":[{"file":"site/src/picture/crests.stet","number":21}],"flow":"next","traits":[],"vectors":[]},{"name":"minimum","text":"let v37 = min(v36, v19);","lines":[{"file":"site/src/picture/crests.stet","number":21}],"flow":"next","traits":[],"vectors":[]},{"name":"maximum","text":"let v38 = max(v37, 0i);","lines":[{"file":"site/src/picture/crests.stet","number":21}],"flow":"next","traits":[],"vectors":[]},{"name":"multiply","text":"let v39 = v38 * sent.a5;","lines":[{"file":"site/src/picture/crests.stet","number":21}],"flow":"next","traits":[],"vectors":[]},{"name":"minimum","text":"let v40 = min(v15, v22);","lines":[{"file":"site/src/picture/crests.stet","number":21}],"flow":"next","traits":[],"vectors":[]},{"name":"add","text":"let v41 = v39 + v40;","lines":[{"file":"site/src/picture/crests.stet","number":21}],"flow":"next","traits":[],"vectors":[]},{"name":"page.read","text":"let v43 = b1[v41];","lines":[{"file":"site/src/picture/crests.stet","number":21}],"flow":"next","traits":[],"vectors":[]},{"name":"subtract","text":"let v44 = v43 - sent.a2;","lines":[{"file":"site/src/picture/crests.stet","number":21}],"flow":"next","traits":[],"vectors":[]},{"name":"add","text":"let v45 = v17 + 1i;","lines":[{"file":"site/src/picture/crests.stet","number":21}],"flow":"next","traits":[],"vectors":[]},{"name":"minimum","text":"let v46 = min(v45, v19);","lines":[{"file":"site/src/picture/crests.stet","number":21}],"flow":"next","traits":[],"vectors":[]},{"name":"multiply","text":"let v47 = v46 * sent.a5;","lines":[{"file":"site/src/picture/crests.stet","number":21}],"flow":"next","traits":[],"vectors":[]},{"name":"add","text":"let v48 = v47 + v40;","lines":[{"file":"site/src/picture/crests.stet","number":21}],"flow":"next","traits":[],"vectors":[]},{"name":"page.read","text":"let v50 = b1[v48];","lines":[{"file":"site/src/picture/crests.stet","number":21}],"flow":"next","traits":[],"vectors":[]},{"name":"add","text":"let v51 = v50 + sent.a2;","lines":[{"file":"site/src/picture/crests.stet","number":21}],"flow":"next","traits":[],"vectors":[]},{"name":"float_minimum","text":"let v52 = min(v44, v51);","lines":[{"file":"site/src/picture/crests.stet","number":21}],"flow":"next","traits":[],"vectors":[]},{"name":"minimum","text":"let v53 = min(v17, 159i);","lines":[{"file":"site/src/picture/gpu_field.stet","number":11},{"file":"site/src/picture/crests.stet","number":22}],"flow":"next","traits":[],"vectors":[]},{"name":"multiply","text":"let v54 = v53 * 160i;","lines":[{"file":"site/src/picture/gpu_field.stet","number":11},{"file":"site/src/picture/crests.stet","number":22}],"flow":"next","traits":[],"vectors":[]},{"name":"minimum","text":"let v55 = min(v15, 159i);","lines":[{"file":"site/src/picture/gpu_field.stet","number":11},{"file":"site/src/picture/crests.stet","number":22}],"flow":"next","traits":[],"vectors":[]},{"name":"add","text":"let v56 = v54 + v55;","lines":[{"file":"site/src/picture/gpu_field.stet","number":11},{"file":"site/src/picture/crests.stet","number":22}],"flow":"next","traits":[],"vectors":[]},{"name":"is_below","text":"let v57 = u32(v56) < u32(sent.a6);","lines":[{"file":"site/src/picture/gpu_field.stet","number":11},{"file":"site/src/picture/crests.stet","number":22}],"flow":"next","traits":[],"vectors":[]},{"name":"check","text":"check(v57); // Index","lines":[{"file":"site/src/picture/gpu_field.stet","number":11},{"file":"site/src/picture/crests.stet","number":22}],"flow":"guard","traits":[],"vectors":[]},{"name":"page.read","text":"let v60 = b2[v56];","lines":[{"file":"site/src/picture/gpu_field.stet","number":11},{"file":"site/src/picture/crests.stet","number":22}],"flow":"next","traits":[],"vectors":[]},{"name":"subtract","text":"let v61 = v60 - 30f;","lines":[{"file":"std/shading.stet","number":76},{"file":"site/src/picture/crests.stet","number":22}],"flow":"next","traits":[],"vectors":[]},{"name":"divide","text":"let v62 = v61 / (-30f);","lines":[{"file":"std/shading.stet","number":76},{"file":"site/src/picture/crests.stet","number":22}],"flow":"next","traits":[],"vectors":[]},{"name":"page.greater","text":"let v123 = max(v62, 0f);","lines":[{"file":"site/src/picture/crests.stet","number":22}],"flow":"next","traits":[],"vectors":[]},{"name":"page.lesser","text":"let v125 = min(v123, 1f);","lines":[{"file":"site/src/picture/crests.stet","number":22}],"flow":"next","traits":[],"vectors":[]},{"name":"multiply","text":"let v67 = v125 * v125;","lines":[{"file":"std/shading.stet","number":77},{"file":"site/src/picture/crests.stet","number":22}],"flow":"next","traits":[],"vectors":[]},{"name":"multiply","text":"let v68 = 2f * v125;","lines":[{"file":"std/shading.stet","number":77},{"file":"site/src/picture/crests.stet","number":22}],"flow":"next","traits":[],"vectors":[]},{"name":"subtract","text":"let v69 = 3f - v68;","lines":[{"file":"std/shading.stet","number":77},{"file":"site/src/picture/crests.stet","number":22}],"flow":"next","traits":[],"vectors":[]},{"name":"multiply","text":"let v70 = v67 * v69;","lines":[{"file":"std/shading.stet","number":77},{"file":"site/src/picture/crests.stet","number":22}],"flow":"next","traits":[],"vectors":[]},{"name":"multiply","text":"let v71 = 1.3f * v70;","lines":[{"file":"site/src/picture/crests.stet","number":22}],"flow":"next","traits":[],"vectors":[]},{"name":"add","text":"let v72 = 1f + v71;","lines":[{"file":"site/src/picture/crests.stet","number":22}],"flow":"next","traits":[],"vectors":[]},{"name":"equal","text":"let v73 = v15 == 0i;","lines":[{"file":"site/src/picture/crests.stet","number":23}],"flow":"next","traits":[],"vectors":[]},{"name":"less","text":"let v74 = 0.3f < sent.a1;","lines":[{"file":"site/src/picture/crests.stet","number":23}],"flow":"next","traits":[],"vectors":[]},{"name":"bit_and","text":"let v138 = bool(v73 & v74);","lines":[{"file":"site/src/picture/crests.stet","number":23}],"flow":"next","traits":[],"vectors":[]},{"name":"branch","text":"if v138","lines":[{"file":"site/src/picture/crests.stet","number":23}],"flow":{"branch":88},"traits":[],"vectors":[]},{"name":"equal","text":"let v75 = v17 == 0i;","lines":[{"file":"site/src/picture/crests.stet","number":24}],"flow":"next","traits":[],"vectors":[]},{"name":"less","text":"let v76 = 0.3f < sent.a2;","lines":[{"file":"site/src/picture/crests.stet","number":24}],"flow":"next","traits":[],"vectors":[]},{"name":"bit_and","text":"let v134 = bool(v75 & v76);","lines":[{"file":"site/src/picture/crests.stet","number":24}],"flow":"next","traits":[],"vectors":[]},{"name":"equal","text":"let v77 = v15 == 159i;","lines":[{"file":"site/src/picture/crests.stet","number":25}],"flow":"next","traits":[],"vectors":[]},{"name":"less","text":"let v78 = sent.a1 < (-0.3f);","lines":[{"file":"site/src/picture/crests.stet","number":25}],"flow":"next","traits":[],"vectors":[]},{"name":"bit_and","text":"let v128 = bool(v77 & v78);","lines":[{"file":"site/src/picture/crests.stet","number":25}],"flow":"next","traits":[],"vectors":[]},{"name":"equal","text":"let v79 = v17 == 159i;","lines":[{"file":"site/src/picture/crests.stet","number":26}],"flow":"next","traits":[],"vectors":[]},{"name":"less","text":"let v80 = sent.a2 < (-0.3f);","lines":[{"file":"site/src/picture/crests.stet","number":26}],"flow":"next","traits":[],"vectors":[]},{"name":"bit_and","text":"let v127 = bool(v79 & v80);","lines":[{"file":"site/src/picture/crests.stet","number":26}],"flow":"next","traits":[],"vectors":[]},{"name":"bit_xor","text":"let v130 = v128 != true;","lines":[{"file":"site/src/picture/crests.stet","number":26}],"flow":"next","traits":[],"vectors":[]},{"name":"bit_xor","text":"let v132 = v127 != true;","lines":[{"file":"site/src/picture/crests.stet","number":26}],"flow":"next","traits":[],"vectors":[]},{"name":"bit_and","text":"let v133 = bool(v130 & v132);","lines":[{"file":"site/src/picture/crests.stet","number":26}],"flow":"next","traits":[],"vectors":[]},{"name":"bit_xor","text":"let v136 = v134 != true;","lines":[{"file":"site/src/picture/crests.stet","number":26}],"flow":"next","traits":[],"vectors":[]},{"name":"bit_and","text":"let v137 = bool(v136 & v133);","lines":[{"file":"site/src/picture/crests.stet","number":26}],"flow":"next","traits":[],"vectors":[]},{"name":"branch","text":"unless v137","lines":[{"file":"site/src/picture/crests.stet","number":26}],"flow":{"branch":88},"traits":[],"vectors":[]},{"name":"subtract","text":"let v81 = v35 - v52;","lines":[{"file":"site/src/picture/crests.stet","number":36},{"file":"site/src/picture/crests.stet","number":27}],"flow":"next","traits":[],"vectors":[]},{"name":"absolute","text":"let v82 = abs(v81);","lines":[{"file":"std/shading.stet","number":38},{"file":"site/src/picture/crests.stet","number":36},{"file":"site/src/picture/crests.stet","number":27}],"flow":"next","traits":[],"vectors":[]},{"name":"at_most","text":"let v83 = v72 <= v82;","lines":[{"file":"site/src/picture/crests.stet","number":37},{"file":"site/src/picture/crests.stet","number":27}],"flow":"next","traits":[],"vectors":[]},{"name":"branch","text":"unless v83","lines":[{"file":"site/src/picture/crests.stet","number":37},{"file":"site/src/picture/crests.stet","number":27}],"flow":{"branch":80},"traits":[],"vectors":[]},{"name":"float_minimum","text":"let v84 = min(v35, v52);","lines":[{"file":"site/src/picture/crests.stet","number":37},{"file":"site/src/picture/crests.stet","number":27}],"flow":"next","traits":[],"vectors":[]},{"name":"add","text":"let v85 = v84 + v72;","lines":[{"file":"site/src/picture/crests.stet","number":37},{"file":"site/src/picture/crests.stet","number":27}],"flow":"next","traits":[],"vectors":[]},{"name":"jump","text":"","lines":[{"file":"std/page/graphics.stet","number":886}],"flow":{"jump":88},"traits":[],"vectors":[]},{"name":"add","text":"let v86 = v35 + v52;","lines":[{"file":"site/src/picture/crests.stet","number":38},{"file":"site/src/picture/crests.stet","number":27}],"flow":"next","traits":[],"vectors":[]},{"name":"multiply","text":"let v87 = 2f * v72;","lines":[{"file":"site/src/picture/crests.stet","number":38},{"file":"site/src/picture/crests.stet","number":27}],"flow":"next","traits":[],"vectors":[]},{"name":"multiply","text":"let v88 = v87 * v72;","lines":[{"file":"site/src/picture/crests.stet","number":38},{"file":"site/src/picture/crests.stet","number":27}],"flow":"next","traits":[],"vectors":[]},{"name":"multiply","text":"let v89 = v82 * v82;","lines":[{"file":"site/src/picture/crests.stet","number":38},{"file":"site/src/picture/crests.stet","number":27}],"flow":"next","traits":[],"vectors":[]},{"name":"subtract","text":"let v90 = v88 - v89;","lines":[{"file":"site/src/picture/crests.stet","number":38},{"file":"site/src/picture/crests.stet","number":27}],"flow":"next","traits":[],"vectors":[]},{"name":"square_root","text":"let v91 = sqrt(v90);","lines":[{"file":"std/shading.stet","number":41},{"file":"site/src/picture/crests.stet","number":38},{"file":"site/src/picture/crests.stet","number":27}],"flow":"next","traits":[],"vectors":[]},{"name":"add","text":"let v92 = v86 + v91;","lines":[{"file":"site/src/picture/crests.stet","number":38},{"file":"site/src/picture/crests.stet","number":27}],"flow":"next","traits":[],"vectors":[]},{"name":"multiply","text":"let v93 = v92 * 0.5f;","lines":[{"file":"site/src/picture/crests.stet","number":38},{"file":"site/src/picture/crests.stet","number":27}],"flow":"next","traits":[],"vectors":[]},{"name":"page.write","text":"b0[i] = v94;","lines":[{"file":"site/src/picture/crests.stet","number":38},{"file":"site/src/picture/crests.stet","number":27}],"flow":"next","traits":[],"vectors":[]},{"name":"return","text":"return ","lines":[{"file":"site/src/picture/crests.stet","number":38},{"file":"site/src/picture/crests.stet","number":27}],"flow":"leave","traits":[],"vectors":[]}],"bytes":1705},{"name":"app_Page$hqpa64tea","language":"JavaScript","notes":[],"instructions":[{"name":"statement","text":"const app_Page$hqpa64tea = () => {","lines":[{"file":"site/src/app.stet","number":5}],"flow":"next","traits":[],"vectors":[]},{"name":"statement","text":"  const x = $$core__closures$mounted(function* (element) {","lines":[{"file":"site/src/app.stet","number":11}],"flow":"next","traits":[],"vectors":[]},{"name":"statement","text":"    stage_show_map_on$jyaxeqb4i(element);","lines":[{"file":"site/src/app.stet","number":11}],"flow":"next","traits":[],"vectors":[]},{"name":"statement","text":"  });","lines":[{"file":"site/src/app.stet","number":11}],"flow":"next","traits":[],"vectors":[]},{"name":"statement","text":"  const x2 = stage__starts$3nu6dpg0u$1();","lines":[{"file":"site/src/app.stet","number":13}],"flow":"next","traits":[],"vectors":[]},{"name":"statement","text":"  return $$core__in_place$apply($$drawing__markup$markup`<main|dark<canvas~id=map~role=img~aria-label=The island from above}>{`, [x, x2 !== null && !x2 ? $$core__in_place$same($$core__in_place$apply($$drawing__markup$markup`<p|alert no-gpu^This page needs a browser that has WebGPU.`, [])) : $$core__in_place$same($$core__in_place$same(false))]);","lines":[{"file":"site/src/app.stet","number":5}],"flow":"next","traits":[],"vectors":[]},{"name":"statement","text":"};","lines":[{"file":"site/src/app.stet","number":5}],"flow":"next","traits":[],"vectors":[]}]},{"name":"grid_empty_field$o21cvwq65","language":"JavaScript","notes":[],"instructions":[{"name":"statement","text":"const grid_empty_field$o21cvwq65 = () => $part(new Float32Array($listSize(25600)), 0);","lines":[{"file":"site/src/grid.stet","number":19}],"flow":"next","traits":[],"vectors":[]}]},{"name":"grid_mean_around$2k6vm0qm7","language":"JavaScript","notes":[],"instructions":[{"name":"statement","text":"const grid_mean_around$2k6vm0qm7 = (field, cell) => Math.fround(Math.fround(Math.fround(Math.fround(field.a[$ix(cell - 1, field.length, \"site/src/grid.stet:23\")] + field.a[$ix(cell + 1, field.length, \"site/src/grid.stet:23\")]) + field.a[$ix(cell - 160, field.length, \"site/src/grid.stet:23\")]) + field.a[$ix(cell + 160, field.length, \"site/src/grid.stet:23\")]) * 0.25);","lines":[{"file":"site/src/grid.stet","number":22}],"flow":"guard","traits":[],"vectors":[]}]},{"name":"grid_meters$6ac8c59xy","language":"JavaScript","notes":[],"instructions":[{"name":"statement","text":"const grid_meters$6ac8c59xy = length => Math.fround($f32(length) / 1000);","lines":[{"file":"site/src/grid.stet","number":27}],"flow":"next","traits":[],"vectors":[]}]},{"name":"grid_millimeters$g1c7kwoam","language":"JavaScript","notes":[],"instructions":[{"name":"statement","text":"const grid_millimeters$g1c7kwoam = length => {","lines":[{"file":"site/src/grid.stet","number":30}],"flow":"next","traits":[],"vectors":[]},{"name":"statement","text":"  const x = Math.fround(length * 1000);","lines":[{"file":"site/src/grid.stet","number":30}],"flow":"next","traits":[],"vectors":[]},{"name":"statement","text":"  return x > 0 ? (x < 1000000000 ? x | 0 : 1000000000) : 0;","lines":[{"file":"site/src/grid.stet","number":30}],"flow":"next","traits":[],"vectors":[]},{"name":"statement","text":"};","lines":[{"file":"site/src/grid.stet","number":30}],"flow":"next","traits":[],"vectors":[]}]},{"name":"grid_cell_at$k8jrf8acu","language":"JavaScript","notes":[],"instructions":[{"name":"statement","text":"const grid_cell_at$k8jrf8acu = place => {","lines":[{"file":"site/src/grid.stet","number":32}],"flow":"next","traits":[],"vectors":[]},{"name":"statement","text":"  const x = place.y;","lines":[{"file":"site/src/grid.stet","number":32}],"flow":"next","traits":[],"vectors":[]},{"name":"statement","text":"  const x2 = place.x;","lines":[{"file":"site/src/grid.stet","number":32}],"flow":"next","traits":[],"vectors":[]},{"name":"statement","text":"  return (x > 0 ? (x < 159 ? x | 0 : 159) : 0) * 160 + (x2 > 0 ? (x2 < 159 ? x2 | 0 : 159) : 0);","lines":[{"file":"site/src/grid.stet","number":33}],"flow":"next","traits":[],"vectors":[]},{"name":"statement","text":"};","lines":[{"file":"site/src/grid.stet","number":33}],"flow":"next","traits":[],"vectors":[]}]},{"name":"grid_place_of$jqabguyes","language":"JavaScript","notes":[],"instructions":[{"name":"statement","text":"const grid_place_of$jqabguyes = cell => ({ x: Math.fround(Math.fround(cell % 160) + 0.5), y: Math.fround(Math.fround((cell / 160) | 0) + 0.5) });","lines":[{"file":"site/src/grid.stet","number":36}],"flow":"next","traits":[],"vectors":[]}]},{"name":"grid_is_in_the_deep$j340t62xv","language":"JavaScript","notes":[],"instructions":[{"name":"statement","text":"const grid_is_in_the_deep$j340t62xv = cell => {","lines":[{"file":"site/src/grid.stet","number":38}],"flow":"next","traits":[],"vectors":[]},{"name":"statement","text":"  const x = grid_place_of$jqabguyes(cell);","lines":[{"file":"site/src/grid.stet","number":39}],"flow":"next","traits":[],"vectors":[]},{"name":"statement","text":"  const x2 = Math.fround(x.x - 80);","lines":[{"file":"site/src/grid.stet","number":39}],"flow":"next","traits":[],"vectors":[]},{"name":"statement","text":"  const x3 = Math.fround(x.y - 80);","lines":[{"file":"site/src/grid.stet","number":39}],"flow":"next","traits":[],"vectors":[]},{"name":"statement","text":"  return Math.fround(Math.fround(x2 * x2) + Math.fround(x3 * x3)) >= 6084;","lines":[{"file":"site/src/grid.stet","number":39}],"flow":"next","traits":[],"vectors":[]},{"name":"statement","text":"};","lines":[{"file":"site/src/grid.stet","number":39}],"flow":"next","traits":[],"vectors":[]}]},{"name":"grid_each_cell$56q8mrwv9","language":"JavaScript","notes":[],"instructions":[{"name":"statement","text":"const grid_each_cell$56q8mrwv9 = visit => {","lines":[{"file":"site/src/grid.stet","number":43}],"flow":"next","traits":[],"vectors":[]},{"name":"statement","text":"  for (let x = 2; x < 158; x++) {","lines":[{"file":"site/src/grid.stet","number":44}],"flow":"next","traits":[],"vectors":[]},{"name":"statement","text":"    const x2 = Math.fround(Math.fround(Math.fround(x) + 0.5) - 80);","lines":[{"file":"site/src/grid.stet","number":45}],"flow":"next","traits":[],"vectors":[]},{"name":"statement","text":"    const x3 = Math.fround(Math.fround(Math.sqrt(Math.fround(6084 - Math.fround(x2 * x2)))) + 0.5);","lines":[{"file":"site/src/grid.stet","number":45}],"flow":"next","traits":[],"vectors":[]},{"name":"statement","text":"    const x4 = x3 > 0 ? (x3 < 78 ? x3 | 0 : 78) : 0;","lines":[{"file":"site/src/grid.stet","number":45}],"flow":"next","traits":[],"vectors":[]},{"name":"statement","text":"    const x5 = x * 160 + 80;","lines":[{"file":"site/src/grid.stet","number":47}],"flow":"next","traits":[],"vectors":[]},{"name":"statement","text":"    let x6 = x5 - x4;","lines":[{"file":"site/src/grid.stet","number":48}],"flow":"next","traits":[],"vectors":[]},{"name":"statement","text":"    const x7 = x5 + x4;","lines":[{"file":"site/src/grid.stet","number":48}],"flow":"next","traits":[],"vectors":[]},{"name":"statement","text":"    for (; x6 < x7; x6++) visit(x6);","lines":[{"file":"site/src/grid.stet","number":48}],"flow":"next","traits":[],"vectors":[]},{"name":"statement","text":"  }","lines":[{"file":"site/src/grid.stet","number":48}],"flow":"next","traits":[],"vectors":[]},{"name":"statement","text":"};","lines":[{"file":"site/src/grid.stet","number":48}],"flow":"next","traits":[],"vectors":[]}]},{"name":"grid_each_cell$7aodab3mt","language":"JavaScript","notes":[],"instructions":[{"name":"statement","text":"const grid_each_cell$7aodab3mt = visit => {","lines":[{"file":"site/src/grid.stet","number":43}],"flow":"next","traits":[],"vectors":[]},{"name":"statement","text":"  for (let x = 2; x < 158; x++) {","lines":[{"file":"site/src/grid.stet","number":44}],"flow":"next","traits":[],"vectors":[]},{"name":"statement","text":"    const x2 = Math.fround(Math.fround(Math.fround(x) + 0.5) - 80);","lines":[{"file":"site/src/grid.stet","number":45}],"flow":"next","traits":[],"vectors":[]},{"name":"statement","text":"    const x3 = Math.fround(Math.fround(Math.sqrt(Math.fround(6084 - Math.fround(x2 * x2)))) + 0.5);","lines":[{"file":"site/src/grid.stet","number":45}],"flow":"next","traits":[],"vectors":[]},{"name":"statement","text":"    const x4 = x3 > 0 ? (x3 < 78 ? x3 | 0 : 78) : 0;","lines":[{"file":"site/src/grid.stet","number":45}],"flow":"next","traits":[],"vectors":[]},{"name":"statement","text":"    const x5 = x * 160 + 80;","lines":[{"file":"site/src/grid.stet","number":47}],"flow":"next","traits":[],"vectors":[]},{"name":"statement","text":"    let x6 = x5 - x4;","lines":[{"file":"site/src/grid.stet","number":48}],"flow":"next","traits":[],"vectors":[]},{"name":"statement","text":"    const x7 = x5 + x4;","lines":[{"file":"site/src/grid.stet","number":48}],"flow":"next","traits":[],"vectors":[]},{"name":"statement","text":"    for (; x6 < x7; x6++) visit(x6);","lines":[{"file":"site/src/grid.stet","number":48}],"flow":"next","traits":[],"vectors":[]},{"name":"statement","text":"  }","lines":[{"file":"site/src/grid.stet","number":48}],"flow":"next","traits":[],"vectors":[]},{"name":"statement","text":"};","lines":[{"file":"site/src/grid.stet","number":48}],"flow":"next","traits":[],"vectors":[]}]},{"name":"grid_each_cell$hlmhv4415","language":"JavaScript","notes":[],"instructions":[{"name":"statement","text":"const grid_each_cell$hlmhv4415 = visit => {","lines":[{"file":"site/src/grid.stet","number":43}],"flow":"next","traits":[],"vectors":[]},{"name":"statement","text":"  for (let x = 2; x < 158; x++) {","lines":[{"file":"site/src/grid.stet","number":44}],"flow":"next","traits":[],"vectors":[]},{"name":"statement","text":"    const x2 = Math.fround(Math.fround(Math.fround(x) + 0.5) - 80);","lines":[{"file":"site/src/grid.stet","number":45}],"flow":"next","traits":[],"vectors":[]},{"name":"statement","text":"    const x3 = Math.fround(Math.fround(Math.sqrt(Math.fround(6084 - Math.fround(x2 * x2)))) + 0.5);","lines":[{"file":"site/src/grid.stet","number":45}],"flow":"next","traits":[],"vectors":[]},{"name":"statement","text":"    const x4 = x3 > 0 ? (x3 < 78 ? x3 | 0 : 78) : 0;","lines":[{"file":"site/src/grid.stet","number":45}],"flow":"next","traits":[],"vectors":[]},{"name":"statement","text":"    const x5 = x * 160 + 80;","lines":[{"file":"site/src/grid.stet","number":47}],"flow":"next","traits":[],"vectors":[]},{"name":"statement","text":"    let x6 = x5 - x4;","lines":[{"file":"site/src/grid.stet","number":48}],"flow":"next","traits":[],"vectors":[]},{"name":"statement","text":"    const x7 = x5 + x4;","lines":[{"file":"site/src/grid.stet","number":48}],"flow":"next","traits":[],"vectors":[]},{"name":"statement","text":"    for (; x6 < x7; x6++) visit(x6);","lines":[{"file":"site/src/grid.stet","number":48}],"flow":"next","traits":[],"vectors":[]},{"name":"statement","text":"  }","lines":[{"file":"site/src/grid.stet","number":48}],"flow":"next","traits":[],"vectors":[]},{"name":"statement","text":"};","lines":[{"file":"site/src/grid.stet","number":48}],"flow":"next","traits":[],"vectors":[]}]},{"name":"grid_each_cell$i249l6uuv","language":"JavaScript","notes":[],"instructions":[{"name":"statement","text":"const grid_each_cell$i249l6uuv = visit => {","lines":[{"file":"site/src/grid.stet","number":43}],"flow":"next","traits":[],"vectors":[]},{"name":"statement","text":"  for (let x = 2; x < 158; x++) {","lines":[{"file":"site/src/grid.stet","number":44}],"flow":"next","traits":[],"vectors":[]},{"name":"statement","text":"    const x2 = Math.fround(Math.fround(Math.fround(x) + 0.5) - 80);","lines":[{"file":"site/src/grid.stet","number":45}],"flow":"next","traits":[],"vectors":[]},{"name":"statement","text":"    const x3 = Math.fround(Math.fround(Math.sqrt(Math.fround(6084 - Math.fround(x2 * x2)))) + 0.5);","lines":[{"file":"site/src/grid.stet","number":45}],"flow":"next","traits":[],"vectors":[]},{"name":"statement","text":"    const x4 = x3 > 0 ? (x3 < 78 ? x3 | 0 : 78) : 0;","lines":[{"file":"site/src/grid.stet","number":45}],"flow":"next","traits":[],"vectors":[]},{"name":"statement","text":"    const x5 = x * 160 + 80;","lines":[{"file":"site/src/grid.stet","number":47}],"flow":"next","traits":[],"vectors":[]},{"name":"statement","text":"    let x6 = x5 - x4;","lines":[{"file":"site/src/grid.stet","number":48}],"flow":"next","traits":[],"vectors":[]},{"name":"statement","text":"    const x7 = x5 + x4;","lines":[{"file":"site/src/grid.stet","number":48}],"flow":"next","traits":[],"vectors":[]},{"name":"statement","text":"    for (; x6 < x7; x6++) visit(x6);","lines":[{"file":"site/src/grid.stet","number":48}],"flow":"next","traits":[],"vectors":[]},{"name":"statement","text":"  }","lines":[{"file":"site/src/grid.stet","number":48}],"flow":"next","traits":[],"vectors":[]},{"name":"statement","text":"};","lines":[{"file":"site/src/grid.stet","number":48}],"flow":"next","traits":[],"vectors":[]}]},{"name":"grid_each_cell$kv2dd6udt","language":"JavaScript","notes":[],"instructions":[{"name":"statement","text":"const grid_each_cell$kv2dd6udt = visit => {","lines":[{"file":"site/src/grid.stet","number":43}],"flow":"next","traits":[],"vectors":[]},{"name":"statement","text":"  for (let x = 2; x < 158; x++) {","lines":[{"file":"site/src/grid.stet","number":44}],"flow":"next","traits":[],"vectors":[]},{"name":"statement","text":"    const x2 = Math.fround(Math.fround(Math.fround(x) + 0.5) - 80);","lines":[{"file":"site/src/grid.stet","number":45}],"flow":"next","traits":[],"vectors":[]},{"name":"statement","text":"    const x3 = Math.fround(Math.fround(Math.sqrt(Math.fround(6084 - Math.fround(x2 * x2)))) + 0.5);","lines":[{"file":"site/src/grid.stet","number":45}],"flow":"next","traits":[],"vectors":[]},{"name":"statement","text":"    const x4 = x3 > 0 ? (x3 < 78 ? x3 | 0 : 78) : 0;","lines":[{"file":"site/src/grid.stet","number":45}],"flow":"next","traits":[],"vectors":[]},{"name":"statement","text":"    const x5 = x * 160 + 80;","lines":[{"file":"site/src/grid.stet","number":47}],"flow":"next","traits":[],"vectors":[]},{"name":"statement","text":"    let x6 = x5 - x4;","lines":[{"file":"site/src/grid.stet","number":48}],"flow":"next","traits":[],"vectors":[]},{"name":"statement","text":"    const x7 = x5 + x4;","lines":[{"file":"site/src/grid.stet","number":48}],"flow":"next","traits":[],"vectors":[]},{"name":"statement","text":"    for (; x6 < x7; x6++) visit(x6);","lines":[{"file":"site/src/grid.stet","number":48}],"flow":"next","traits":[],"vectors":[]},{"name":"statement","text":"  }","lines":[{"file":"site/src/grid.stet","number":48}],"flow":"next","traits":[],"vectors":[]},{"name":"statement","text":"};","lines":[{"file":"site/src/grid.stet","number":48}],"flow":"next","traits":[],"vectors":[]}]},{"name":"grid_each_cell$mxziutxul","language":"JavaScript","notes":[],"instructions":[{"name":"statement","text":"const grid_each_cell$mxziutxul = visit => {","lines":[{"file":"site/src/grid.stet","number":43}],"flow":"next","traits":[],"vectors":[]},{"name":"statement","text":"  for (let x = 2; x < 158; x++) {","lines":[{"file":"site/src/grid.stet","number":44}],"flow":"next","traits":[],"vectors":[]},{"name":"statement","text":"    const x2 = Math.fround(Math.fround(Math.fround(x) + 0.5) - 80);","lines":[{"file":"site/src/grid.stet","number":45}],"flow":"next","traits":[],"vectors":[]},{"name":"statement","text":"    const x3 = Math.fround(Math.fround(Math.sqrt(Math.fround(6084 - Math.fround(x2 * x2)))) + 0.5);","lines":[{"file":"site/src/grid.stet","number":45}],"flow":"next","traits":[],"vectors":[]},{"name":"statement","text":"    const x4 = x3 > 0 ? (x3 < 78 ? x3 | 0 : 78) : 0;","lines":[{"file":"site/src/grid.stet","number":45}],"flow":"next","traits":[],"vectors":[]},{"name":"statement","text":"    const x5 = x * 160 + 80;","lines":[{"file":"site/src/grid.stet","number":47}],"flow":"next","traits":[],"vectors":[]},{"name":"statement","text":"    let x6 = x5 - x4;","lines":[{"file":"site/src/grid.stet","number":48}],"flow":"next","traits":[],"vectors":[]},{"name":"statement","text":"    const x7 = x5 + x4;","lines":[{"file":"site/src/grid.stet","number":48}],"flow":"next","traits":[],"vectors":[]},{"name":"statement","text":"    for (; x6 < x7; x6++) visit(x6);","lines":[{"file":"site/src/grid.stet","number":48}],"flow":"next","traits":[],"vectors":[]},{"name":"statement","text":"  }","lines":[{"file":"site/src/grid.stet","number":48}],"flow":"next","traits":[],"vectors":[]},{"name":"statement","text":"};","lines":[{"file":"site/src/grid.stet","number":48}],"flow":"next","traits":[],"vectors":[]}]},{"name":"grid_each_cell$oeqggsiah","language":"JavaScript","notes":[],"instructions":[{"name":"statement","text":"const grid_each_cell$oeqggsiah = visit => {","lines":[{"file":"site/src/grid.stet","number":43}],"flow":"next","traits":[],"vectors":[]},{"name":"statement","text":"  for (let x = 2; x < 158; x++) {","lines":[{"file":"site/src/grid.stet","number":44}],"flow":"next","traits":[],"vectors":[]},{"name":"statement","text":"    const x2 = Math.fround(Math.fround(Math.fround(x) + 0.5) - 80);","lines":[{"file":"site/src/grid.stet","number":45}],"flow":"next","traits":[],"vectors":[]},{"name":"statement","text":"    const x3 = Math.fround(Math.fround(Math.sqrt(Math.fround(6084 - Math.fround(x2 * x2)))) + 0.5);","lines":[{"file":"site/src/grid.stet","number":45}],"flow":"next","traits":[],"vectors":[]},{"name":"statement","text":"    const x4 = x3 > 0 ? (x3 < 78 ? x3 | 0 : 78) : 0;","lines":[{"file":"site/src/grid.stet","number":45}],"flow":"next","traits":[],"vectors":[]},{"name":"statement","text":"    const x5 = x * 160 + 80;","lines":[{"file":"site/src/grid.stet","number":47}],"flow":"next","traits":[],"vectors":[]},{"name":"statement","text":"    let x6 = x5 - x4;","lines":[{"file":"site/src/grid.stet","number":48}],"flow":"next","traits":[],"vectors":[]},{"name":"statement","text":"    const x7 = x5 + x4;","lines":[{"file":"site/src/grid.stet","number":48}],"flow":"next","traits":[],"vectors":[]},{"name":"statement","text":"    for (; x6 < x7; x6++) visit(x6);","lines":[{"file":"site/src/grid.stet","number":48}],"flow":"next","traits":[],"vectors":[]},{"name":"statement","text":"  }","lines":[{"file":"site/src/grid.stet","number":48}],"flow":"next","traits":[],"vectors":[]},{"name":"statement","text":"};","lines":[{"file":"site/src/grid.stet","number":48}],"flow":"next","traits":[],"vectors":[]}]},{"name":"coral_Coral_new$ll09a2vba","language":"JavaScript","notes":[],"instructions":[{"name":"statement","text":"const coral_Coral_new$ll09a2vba = seed => {","lines":[{"file":"site/src/nature/coral.stet","number":18}],"flow":"next","traits":[],"vectors":[]},{"name":"statement","text":"  const x = patchwork_Patchwork_new$e47r6qsrv(seed + 10, 6, 900);","lines":[{"file":"site/src/nature/coral.stet","number":19}],"flow":"next","traits":[],"vectors":[]},{"name":"statement","text":"  const x2 = patchwork_Patchwork_new$e47r6qsrv(seed + 20, 3.4000000953674316, 5000);","lines":[{"file":"site/src/nature/coral.stet","number":19}],"flow":"next","traits":[],"vectors":[]},{"name":"statement","text":"  return { c: grid_empty_field$o21cvwq65(), v: x, k: x2 };","lines":[{"file":"site/src/nature/coral.stet","number":19}],"flow":"next","traits":[],"vectors":[]},{"name":"statement","text":"};","lines":[{"file":"site/src/nature/coral.stet","number":19}],"flow":"next","traits":[],"vectors":[]}]},{"name":"coral_Coral_step$ftepb0rre","language":"JavaScript","notes":[],"instructions":[{"name":"statement","text":"const coral_Coral_step$ftepb0rre = (self, bed, sea) => {","lines":[{"file":"site/src/nature/coral.stet","number":22}],"flow":"next","traits":[],"vectors":[]},{"name":"statement","text":"  const x = self.v;","lines":[{"file":"site/src/nature/coral.stet","number":23}],"flow":"next","traits":[],"vectors":[]},{"name":"statement","text":"  const x2 = bed.e;","lines":[{"file":"site/src/nature/coral.stet","number":23}],"flow":"next","traits":[],"vectors":[]},{"name":"statement","text":"  patchwork_Patchwork_creep$i7b0q7amz(x, x2);","lines":[{"file":"site/src/nature/coral.stet","number":23}],"flow":"next","traits":[],"vectors":[]},{"name":"statement","text":"  patchwork_Patchwork_creep$i7b0q7amz(self.k, x2);","lines":[{"file":"site/src/nature/coral.stet","number":24}],"flow":"next","traits":[],"vectors":[]},{"name":"statement","text":"  grid_each_cell$56q8mrwv9(cell => {","lines":[{"file":"site/src/nature/coral.stet","number":25}],"flow":"next","traits":[],"vectors":[]},{"name":"statement","text":"    if (seabed_Seabed_is_habitable$17hpypiku(bed, cell)) {","lines":[{"file":"site/src/nature/coral.stet","number":26}],"flow":"next","traits":[],"vectors":[]},{"name":"statement","text":"      coral_Coral_spread$5dv809yzn(self, cell, Math.max(coral_Coral_surf_coral$24wvdan27(self, cell, sea), coral_Coral_quiet_coral$atwi7w9qs(self, cell, sea)));","lines":[{"file":"site/src/nature/coral.stet","number":27}],"flow":"next","traits":[],"vectors":[]},{"name":"statement","text":"      const x3 = self.c;","lines":[{"file":"site/src/nature/coral.stet","number":28}],"flow":"next","traits":[],"vectors":[]},{"name":"statement","text":"      seabed_Seabed_grow$8osb3bkyq(bed, cell, grid_millimeters$g1c7kwoam(Math.fround(0.949999988079071 * x3.a[$ix(cell, x3.length, \"site/src/nature/coral.stet:28\")])));","lines":[{"file":"site/src/nature/coral.stet","number":28}],"flow":"guard","traits":[],"vectors":[]},{"name":"statement","text":"    } else {","lines":[{"file":"site/src/nature/coral.stet","number":28}],"flow":"next","traits":[],"vectors":[]},{"name":"statement","text":"      const x4 = self.c;","lines":[{"file":"site/src/nature/coral.stet","number":30}],"flow":"next","traits":[],"vectors":[]},{"name":"statement","text":"      x4.a[$ix(cell, x4.length, \"site/src/nature/coral.stet:30\")] = 0;","lines":[{"file":"site/src/nature/coral.stet","number":30}],"flow":"guard","traits":[],"vectors":[]},{"name":"statement","text":"    }","lines":[{"file":"site/src/nature/coral.stet","number":30}],"flow":"next","traits":[],"vectors":[]},{"name":"statement","text":"  });","lines":[{"file":"site/src/nature/coral.stet","number":30}],"flow":"next","traits":[],"vectors":[]},{"name":"statement","text":"};","lines":[{"file":"site/src/nature/coral.stet","number":30}],"flow":"next","traits":[],"vectors":[]}]},{"name":"coral_Coral_spread$5dv809yzn","language":"JavaScript","notes":[],"instructions":[{"name":"statement","text":"const coral_Coral_spread$5dv809yzn = (self, cell, room) => {","lines":[{"file":"site/src/nature/coral.stet","number":36}],"flow":"next","traits":[],"vectors":[]},{"name":"statement","text":"  const x = self.c;","lines":[{"file":"site/src/nature/coral.stet","number":37}],"flow":"next","traits":[],"vectors":[]},{"name":"statement","text":"  const x2 = x.a[$ix(cell, x.length, \"site/src/nature/coral.stet:37\")];","lines":[{"file":"site/src/nature/coral.stet","number":37}],"flow":"guard","traits":[],"vectors":[]},{"name":"statement","text":"  const x3 = room < x2 ? 0.30000001192092896 : Math.fround(0.03999999910593033 + Math.fround(0.5 * grid_mean_around$2k6vm0qm7(x, cell)));","lines":[{"file":"site/src/nature/coral.stet","number":37}],"flow":"next","traits":[],"vectors":[]},{"name":"statement","text":"  x.a[cell] = Math.fround(x2 + Math.fround(Math.fround(Math.min(room, 1) - x2) * x3));","lines":[{"file":"site/src/nature/coral.stet","number":38}],"flow":"next","traits":[],"vectors":[]},{"name":"statement","text":"};","lines":[{"file":"site/src/nature/coral.stet","number":38}],"flow":"next","traits":[],"vectors":[]}]},{"name":"coral_Coral_surf_coral$24wvdan27","language":"JavaScript","notes":[],"instructions":[{"name":"statement","text":"const coral_Coral_surf_coral$24wvdan27 = (self, cell, sea) => {","lines":[{"file":"site/src/nature/coral.stet","number":42}],"flow":"next","traits":[],"vectors":[]},{"name":"statement","text":"  const x = sea.w.e;","lines":[{"file":"site/src/nature/coral.stet","number":43}],"flow":"next","traits":[],"vectors":[]},{"name":"statement","text":"  const x2 = x.a[$ix(cell, x.length, \"site/src/nature/coral.stet:43\")];","lines":[{"file":"site/src/nature/coral.stet","number":43}],"flow":"guard","traits":[],"vectors":[]},{"name":"statement","text":"  const x3 = sea.d;","lines":[{"file":"site/src/nature/coral.stet","number":44}],"flow":"next","traits":[],"vectors":[]},{"name":"statement","text":"  const x4 = Math.fround(1 - Math.fround(x3.a[$ix(cell, x3.length, \"site/src/nature/coral.stet:44\")] / grid_meters$6ac8c59xy(60000)));","lines":[{"file":"site/src/nature/coral.stet","number":44}],"flow":"guard","traits":[],"vectors":[]},{"name":"statement","text":"  const x5 = sea.e;","lines":[{"file":"site/src/nature/coral.stet","number":45}],"flow":"next","traits":[],"vectors":[]},{"name":"statement","text":"  const x6 = x5.m;","lines":[{"file":"site/src/nature/coral.stet","number":45}],"flow":"next","traits":[],"vectors":[]},{"name":"statement","text":"  const x7 = Math.fround(1 - x6.a[$ix(cell, x6.length, \"site/src/nature/coral.stet:45\")]);","lines":[{"file":"site/src/nature/coral.stet","number":45}],"flow":"guard","traits":[],"vectors":[]},{"name":"statement","text":"  const x8 = x5.c;","lines":[{"file":"site/src/nature/coral.stet","number":45}],"flow":"next","traits":[],"vectors":[]},{"name":"statement","text":"  const x9 = Math.fround(Math.fround(x8.a[$ix(cell, x8.length, \"site/src/nature/coral.stet:45\")] - 1) / -0.75);","lines":[{"file":"site/src/nature/coral.stet","number":45}],"flow":"guard","traits":[],"vectors":[]},{"name":"statement","text":"  const x10 = x9 > 0 ? x9 : 0;","lines":[{"file":"site/src/nature/coral.stet","number":45}],"flow":"next","traits":[],"vectors":[]},{"name":"statement","text":"  const x11 = x10 > 1 ? 1 : x10;","lines":[{"file":"site/src/nature/coral.stet","number":45}],"flow":"next","traits":[],"vectors":[]},{"name":"statement","text":"  const x12 = Math.fround(Math.fround(x2 - 0.05000000074505806) / 0.20000000298023224);","lines":[{"file":"site/src/nature/coral.stet","number":45}],"flow":"next","traits":[],"vectors":[]},{"name":"statement","text":"  const x13 = x12 > 0 ? x12 : 0;","lines":[{"file":"site/src/nature/coral.stet","number":45}],"flow":"next","traits":[],"vectors":[]},{"name":"statement","text":"  const x14 = x13 > 1 ? 1 : x13;","lines":[{"file":"site/src/nature/coral.stet","number":45}],"flow":"next","traits":[],"vectors":[]},{"name":"statement","text":"  return Math.fround(Math.fround(Math.fround(Math.fround(x4 * x4) * Math.fround(x7 * Math.fround(Math.fround(x11 * x11) * Math.fround(3 - Math.fround(2 * x11))))) * Math.fround(Math.fround(0.800000011920929 * Math.fround(Math.fround(x14 * x14) * Math.fround(3 - Math.fround(2 * x14)))) + Math.fround(0.20000000298023224 * x2))) * Math.fround(0.699999988079071 + Math.fround(0.6000000238418579 * patchwork_Patchwork_at$9ow5d3w9y(self.v, cell))));","lines":[{"file":"site/src/nature/coral.stet","number":47}],"flow":"next","traits":[],"vectors":[]},{"name":"statement","text":"};","lines":[{"file":"site/src/nature/coral.stet","number":47}],"flow":"next","traits":[],"vectors":[]}]},{"name":"coral_Coral_quiet_coral$atwi7w9qs","language":"JavaScript","notes":[],"instructions":[{"name":"statement","text":"const coral_Coral_quiet_coral$atwi7w9qs = (self, cell, sea) => {","lines":[{"file":"site/src/nature/coral.stet","number":52}],"flow":"next","traits":[],"vectors":[]},{"name":"statement","text":"  const x = sea.d;","lines":[{"file":"site/src/nature/coral.stet","number":53}],"flow":"next","traits":[],"vectors":[]},{"name":"statement","text":"  const x2 = x.a[$ix(cell, x.length, \"site/src/nature/coral.stet:53\")];","lines":[{"file":"site/src/nature/coral.stet","number":53}],"flow":"guard","traits":[],"vectors":[]},{"name":"statement","text":"  const x3 = Math.fround(Math.fround(x2 - 4) * 0.03125);","lines":[{"file":"site/src/nature/coral.stet","number":53}],"flow":"next","traits":[],"vectors":[]},{"name":"statement","text":"  const x4 = x3 > 0 ? x3 : 0;","lines":[{"file":"site/src/nature/coral.stet","number":53}],"flow":"next","traits":[],"vectors":[]},{"name":"statement","text":"  const x5 = x4 > 1 ? 1 : x4;","lines":[{"file":"site/src/nature/coral.stet","number":53}],"flow":"next","traits":[],"vectors":[]},{"name":"statement","text":"  const x6 = Math.fround(Math.fround(Math.fround(x5 * x5) * Math.fround(3 - Math.fround(2 * x5))) * Math.fround(0.800000011920929 + Math.fround(0.4000000059604645 * patchwork_Patchwork_at$9ow5d3w9y(self.v, cell))));","lines":[{"file":"site/src/nature/coral.stet","number":54}],"flow":"next","traits":[],"vectors":[]},{"name":"statement","text":"  const x7 = Math.fround(Math.fround(patchwork_Patchwork_at$9ow5d3w9y(self.k, cell) - 0.800000011920929) / 0.12000000476837158);","lines":[{"file":"site/src/nature/coral.stet","number":55}],"flow":"next","traits":[],"vectors":[]},{"name":"statement","text":"  const x8 = x7 > 0 ? x7 : 0;","lines":[{"file":"site/src/nature/coral.stet","number":55}],"flow":"next","traits":[],"vectors":[]},{"name":"statement","text":"  const x9 = x8 > 1 ? 1 : x8;","lines":[{"file":"site/src/nature/coral.stet","number":55}],"flow":"next","traits":[],"vectors":[]},{"name":"statement","text":"  const x10 = Math.fround(Math.fround(x2 - 60) / -15);","lines":[{"file":"site/src/nature/coral.stet","number":55}],"flow":"next","traits":[],"vectors":[]},{"name":"statement","text":"  const x11 = x10 > 0 ? x10 : 0;","lines":[{"file":"site/src/nature/coral.stet","number":55}],"flow":"next","traits":[],"vectors":[]},{"name":"statement","text":"  const x12 = x11 > 1 ? 1 : x11;","lines":[{"file":"site/src/nature/coral.stet","number":55}],"flow":"next","traits":[],"vectors":[]},{"name":"statement","text":"  const x13 = sea.e.m;","lines":[{"file":"site/src/nature/coral.stet","number":56}],"flow":"next","traits":[],"vectors":[]},{"name":"statement","text":"  const x14 = Math.fround(Math.fround(x13.a[$ix(cell, x13.length, \"site/src/nature/coral.stet:56\")] - 0.949999988079071) / -0.34999996423721313);","lines":[{"file":"site/src/nature/coral.stet","number":56}],"flow":"guard","traits":[],"vectors":[]},{"name":"statement","text":"  const x15 = x14 > 0 ? x14 : 0;","lines":[{"file":"site/src/nature/coral.stet","number":56}],"flow":"next","traits":[],"vectors":[]},{"name":"statement","text":"  const x16 = x15 > 1 ? 1 : x15;","lines":[{"file":"site/src/nature/coral.stet","number":56}],"flow":"next","traits":[],"vectors":[]},{"name":"statement","text":"  return Math.fround(Math.fround(Math.fround(0.1599999964237213 * Math.max(x6, Math.fround(1.5 * Math.fround(Math.fround(x9 * x9) * Math.fround(3 - Math.fround(2 * x9)))))) * Math.fround(Math.fround(x12 * x12) * Math.fround(3 - Math.fround(2 * x12)))) * Math.fround(Math.fround(x16 * x16) * Math.fround(3 - Math.fround(2 * x16))));","lines":[{"file":"site/src/nature/coral.stet","number":56}],"flow":"next","traits":[],"vectors":[]},{"name":"statement","text":"};","lines":[{"file":"site/src/nature/coral.stet","number":56}],"flow":"next","traits":[],"vectors":[]}]},{"name":"ebb_Ebb_new$f7g7r0dc","language":"JavaScript","notes":[],"instructions":[{"name":"statement","text":"const ebb_Ebb_new$f7g7r0dc = () => ({ h: grid_empty_field$o21cvwq65(), e: grid_empty_field$o21cvwq65(), s: grid_empty_field$o21cvwq65(), c: grid_empty_field$o21cvwq65(), m: grid_empty_field$o21cvwq65() });","lines":[{"file":"site/src/nature/ebb.stet","number":19}],"flow":"next","traits":[],"vectors":[]}]},{"name":"ebb_Ebb_step$fiqp7jg6h","language":"JavaScript","notes":[],"instructions":[{"name":"statement","text":"const ebb_Ebb_step$fiqp7jg6h = (self, depths, energy) => {","lines":[{"file":"site/src/nature/ebb.stet","number":21}],"flow":"next","traits":[],"vectors":[]},{"name":"statement","text":"  grid_each_cell$oeqggsiah(cell => {","lines":[{"file":"site/src/nature/ebb.stet","number":22}],"flow":"next","traits":[],"vectors":[]},{"name":"statement","text":"    let x = self.e;","lines":[{"file":"site/src/nature/ebb.stet","number":23}],"flow":"next","traits":[],"vectors":[]},{"name":"statement","text":"    const x2 = ebb_Ebb_next_flow$ggqcy3udx(self, x.a[$ix(cell, x.length, \"site/src/nature/ebb.stet:23\")], cell, cell + 1, depths);","lines":[{"file":"site/src/nature/ebb.stet","number":23}],"flow":"guard","traits":[],"vectors":[]},{"name":"statement","text":"    x.a[cell] = x2;","lines":[{"file":"site/src/nature/ebb.stet","number":23}],"flow":"next","traits":[],"vectors":[]},{"name":"statement","text":"    x = self.s;","lines":[{"file":"site/src/nature/ebb.stet","number":24}],"flow":"next","traits":[],"vectors":[]},{"name":"statement","text":"    const x3 = ebb_Ebb_next_flow$ggqcy3udx(self, x.a[$ix(cell, x.length, \"site/src/nature/ebb.stet:24\")], cell, cell + 160, depths);","lines":[{"file":"site/src/nature/ebb.stet","number":24}],"flow":"guard","traits":[],"vectors":[]},{"name":"statement","text":"    x.a[cell] = x3;","lines":[{"file":"site/src/nature/ebb.stet","number":24}],"flow":"next","traits":[],"vectors":[]},{"name":"statement","text":"  });","lines":[{"file":"site/src/nature/ebb.stet","number":24}],"flow":"next","traits":[],"vectors":[]},{"name":"statement","text":"  grid_each_cell$hlmhv4415(cell => {","lines":[{"file":"site/src/nature/ebb.stet","number":27}],"flow":"next","traits":[],"vectors":[]},{"name":"statement","text":"    const x = energy.a[$ix(cell, energy.length, \"site/src/nature/ebb.stet:28\")];","lines":[{"file":"site/src/nature/ebb.stet","number":28}],"flow":"guard","traits":[],"vectors":[]},{"name":"statement","text":"    const x2 = Math.fround(Math.fround(x - 0.20000000298023224) / -0.15000000596046448);","lines":[{"file":"site/src/nature/ebb.stet","number":28}],"flow":"next","traits":[],"vectors":[]},{"name":"statement","text":"    const x3 = x2 > 0 ? x2 : 0;","lines":[{"file":"site/src/nature/ebb.stet","number":28}],"flow":"next","traits":[],"vectors":[]},{"name":"statement","text":"    const x4 = x3 > 1 ? 1 : x3;","lines":[{"file":"site/src/nature/ebb.stet","number":28}],"flow":"next","traits":[],"vectors":[]},{"name":"statement","text":"    const x5 = Math.fround(Math.fround(x4 * x4) * Math.fround(3 - Math.fround(2 * x4)));","lines":[{"file":"site/src/nature/ebb.stet","number":28}],"flow":"next","traits":[],"vectors":[]},{"name":"statement","text":"    const x6 = depths.a[$ix(cell, depths.length, \"site/src/nature/ebb.stet:29\")];","lines":[{"file":"site/src/nature/ebb.stet","number":29}],"flow":"guard","traits":[],"vectors":[]},{"name":"statement","text":"    const x7 = Math.fround(Math.fround(x6 - 40) / 110);","lines":[{"file":"site/src/nature/ebb.stet","number":29}],"flow":"next","traits":[],"vectors":[]},{"name":"statement","text":"    const x8 = x7 > 0 ? x7 : 0;","lines":[{"file":"site/src/nature/ebb.stet","number":29}],"flow":"next","traits":[],"vectors":[]},{"name":"statement","text":"    const x9 = x8 > 1 ? 1 : x8;","lines":[{"file":"site/src/nature/ebb.stet","number":29}],"flow":"next","traits":[],"vectors":[]},{"name":"statement","text":"    let x10 = self.e;","lines":[{"file":"site/src/nature/ebb.stet","number":30}],"flow":"next","traits":[],"vectors":[]},{"name":"statement","text":"    const x11 = Math.fround(x10.a[$ix(cell - 1, x10.length, \"site/src/nature/ebb.stet:30\")] - x10.a[$ix(cell, x10.length, \"site/src/nature/ebb.stet:30\")]);","lines":[{"file":"site/src/nature/ebb.stet","number":30}],"flow":"guard","traits":[],"vectors":[]},{"name":"statement","text":"    x10 = self.s;","lines":[{"file":"site/src/nature/ebb.stet","number":30}],"flow":"next","traits":[],"vectors":[]},{"name":"statement","text":"    const x12 = Math.fround(Math.fround(x11 + x10.a[$ix(cell - 160, x10.length, \"site/src/nature/ebb.stet:30\")]) - x10.a[$ix(cell, x10.length, \"site/src/nature/ebb.stet:30\")]);","lines":[{"file":"site/src/nature/ebb.stet","number":30}],"flow":"guard","traits":[],"vectors":[]},{"name":"statement","text":"    x10 = self.h;","lines":[{"file":"site/src/nature/ebb.stet","number":31}],"flow":"next","traits":[],"vectors":[]},{"name":"statement","text":"    const x13 = Math.fround(Math.fround(Math.fround(x10.a[$ix(cell, x10.length, \"site/src/nature/ebb.stet:31\")] + x12) + Math.fround(0.009999999776482582 * x5)) * Math.fround(0.9950000047683716 - Math.fround(0.30000001192092896 * Math.fround(Math.fround(Math.fround(x9 * x9) * Math.fround(3 - Math.fround(2 * x9))) * Math.fround(1 - x5)))));","lines":[{"file":"site/src/nature/ebb.stet","number":31}],"flow":"guard","traits":[],"vectors":[]},{"name":"statement","text":"    x10.a[cell] = x6 > 0 ? x13 : 0;","lines":[{"file":"site/src/nature/ebb.stet","number":32}],"flow":"next","traits":[],"vectors":[]},{"name":"statement","text":"    ebb_Ebb_spread_scour$s842ucsc(self, cell);","lines":[{"file":"site/src/nature/ebb.stet","number":33}],"flow":"next","traits":[],"vectors":[]},{"name":"statement","text":"    const x14 = Math.fround(ebb_Ebb_arriving_murk$e52eyp1wf(self, cell) * Math.fround(1 - Math.fround(0.11999999731779099 * x)));","lines":[{"file":"site/src/nature/ebb.stet","number":36}],"flow":"next","traits":[],"vectors":[]},{"name":"statement","text":"    x10 = self.m;","lines":[{"file":"site/src/nature/ebb.stet","number":37}],"flow":"next","traits":[],"vectors":[]},{"name":"statement","text":"    x10.a[$ix(cell, x10.length, \"site/src/nature/ebb.stet:37\")] = Math.fround(x14 + Math.fround(Math.fround(Math.fround(Math.fround(0.5 - x14) * 0.019999999552965164) * x5) * x5));","lines":[{"file":"site/src/nature/ebb.stet","number":37}],"flow":"guard","traits":[],"vectors":[]},{"name":"statement","text":"  });","lines":[{"file":"site/src/nature/ebb.stet","number":37}],"flow":"next","traits":[],"vectors":[]},{"name":"statement","text":"};","lines":[{"file":"site/src/nature/ebb.stet","number":37}],"flow":"next","traits":[],"vectors":[]}]},{"name":"ebb_Ebb_muddy$lo0rfz6a6","language":"JavaScript","notes":[],"instructions":[{"name":"statement","text":"const ebb_Ebb_muddy$lo0rfz6a6 = (self, cell, share) => {","lines":[{"file":"site/src/nature/ebb.stet","number":42}],"flow":"next","traits":[],"vectors":[]},{"name":"statement","text":"  const x = self.m;","lines":[{"file":"site/src/nature/ebb.stet","number":42}],"flow":"next","traits":[],"vectors":[]},{"name":"statement","text":"  const x2 = x.a[$ix(cell, x.length, \"site/src/nature/ebb.stet:42\")];","lines":[{"file":"site/src/nature/ebb.stet","number":42}],"flow":"guard","traits":[],"vectors":[]},{"name":"statement","text":"  x.a[cell] = Math.fround(x2 + Math.fround(Math.fround(1 - x2) * share));","lines":[{"file":"site/src/nature/ebb.stet","number":42}],"flow":"next","traits":[],"vectors":[]},{"name":"statement","text":"};","lines":[{"file":"site/src/nature/ebb.stet","number":42}],"flow":"next","traits":[],"vectors":[]}]},{"name":"ebb_Ebb_next_flow$ggqcy3udx","language":"JavaScript","notes":[],"instructions":[{"name":"statement","text":"const ebb_Ebb_next_flow$ggqcy3udx = (self, flow, from, to, depths) => {","lines":[{"file":"site/src/nature/ebb.stet","number":45}],"flow":"next","traits":[],"vectors":[]},{"name":"statement","text":"  const x = Math.max(Math.min(depths.a[$ix(from, depths.length, \"site/src/nature/ebb.stet:46\")], depths.a[$ix(to, depths.length, \"site/src/nature/ebb.stet:46\")]), 0);","lines":[{"file":"site/src/nature/ebb.stet","number":46}],"flow":"guard","traits":[],"vectors":[]},{"name":"statement","text":"  const x2 = self.h;","lines":[{"file":"site/src/nature/ebb.stet","number":47}],"flow":"next","traits":[],"vectors":[]},{"name":"statement","text":"  return Math.fround(Math.fround(Math.fround(Math.fround(Math.fround(flow + Math.fround(0.4000000059604645 * Math.fround(x2.a[$ix(from, x2.length, \"site/src/nature/ebb.stet:47\")] - x2.a[$ix(to, x2.length, \"site/src/nature/ebb.stet:47\")]))) * 0.8999999761581421) * x) * x) / Math.fround(Math.fround(x * x) + 20));","lines":[{"file":"site/src/nature/ebb.stet","number":47}],"flow":"guard","traits":[],"vectors":[]},{"name":"statement","text":"};","lines":[{"file":"site/src/nature/ebb.stet","number":47}],"flow":"next","traits":[],"vectors":[]}]},{"name":"ebb_Ebb_spread_scour$s842ucsc","language":"JavaScript","notes":[],"instructions":[{"name":"statement","text":"const ebb_Ebb_spread_scour$s842ucsc = (self, cell) => {","lines":[{"file":"site/src/nature/ebb.stet","number":51}],"flow":"next","traits":[],"vectors":[]},{"name":"statement","text":"  let x = self.e;","lines":[{"file":"site/src/nature/ebb.stet","number":52}],"flow":"next","traits":[],"vectors":[]},{"name":"statement","text":"  const x2 = Math.fround(x.a[$ix(cell, x.length, \"site/src/nature/ebb.stet:52\")] + x.a[$ix(cell - 1, x.length, \"site/src/nature/ebb.stet:52\")]);","lines":[{"file":"site/src/nature/ebb.stet","number":52}],"flow":"guard","traits":[],"vectors":[]},{"name":"statement","text":"  x = self.s;","lines":[{"file":"site/src/nature/ebb.stet","number":52}],"flow":"next","traits":[],"vectors":[]},{"name":"statement","text":"  const x3 = Math.fround(x.a[$ix(cell, x.length, \"site/src/nature/ebb.stet:52\")] + x.a[$ix(cell - 160, x.length, \"site/src/nature/ebb.stet:52\")]);","lines":[{"file":"site/src/nature/ebb.stet","number":52}],"flow":"guard","traits":[],"vectors":[]},{"name":"statement","text":"  const x4 = Math.fround(Math.fround(Math.sqrt(Math.fround(Math.fround(x2 * x2) + Math.fround(x3 * x3)))) * 0.5);","lines":[{"file":"site/src/nature/ebb.stet","number":52}],"flow":"next","traits":[],"vectors":[]},{"name":"statement","text":"  x = self.c;","lines":[{"file":"site/src/nature/ebb.stet","number":53}],"flow":"next","traits":[],"vectors":[]},{"name":"statement","text":"  cell < x.length || $stop($kindIndex, \"site/src/nature/ebb.stet:53\");","lines":[{"file":"site/src/nature/ebb.stet","number":53}],"flow":"guard","traits":[],"vectors":[]},{"name":"statement","text":"  const x5 = Math.fround(Math.fround(Math.fround(0.15000000596046448 * x4) / 0.17000000178813934) + Math.fround(0.8500000238418579 * grid_mean_around$2k6vm0qm7(x, cell)));","lines":[{"file":"site/src/nature/ebb.stet","number":53}],"flow":"next","traits":[],"vectors":[]},{"name":"statement","text":"  x.a[cell] = x5;","lines":[{"file":"site/src/nature/ebb.stet","number":53}],"flow":"next","traits":[],"vectors":[]},{"name":"statement","text":"};","lines":[{"file":"site/src/nature/ebb.stet","number":53}],"flow":"next","traits":[],"vectors":[]}]},{"name":"ebb_Ebb_arriving_murk$e52eyp1wf","language":"JavaScript","notes":[],"instructions":[{"name":"statement","text":"const ebb_Ebb_arriving_murk$e52eyp1wf = (self, cell) => {","lines":[{"file":"site/src/nature/ebb.stet","number":57}],"flow":"next","traits":[],"vectors":[]},{"name":"statement","text":"  const x = self.e;","lines":[{"file":"site/src/nature/ebb.stet","number":58}],"flow":"next","traits":[],"vectors":[]},{"name":"statement","text":"  const x2 = cell - 1;","lines":[{"file":"site/src/nature/ebb.stet","number":58}],"flow":"next","traits":[],"vectors":[]},{"name":"statement","text":"  const x3 = ebb_mixing$6yqbunmal(x.a[$ix(x2, x.length, \"site/src/nature/ebb.stet:58\")]);","lines":[{"file":"site/src/nature/ebb.stet","number":58}],"flow":"guard","traits":[],"vectors":[]},{"name":"statement","text":"  const x4 = ebb_mixing$6yqbunmal(-x.a[$ix(cell, x.length, \"site/src/nature/ebb.stet:58\")]);","lines":[{"file":"site/src/nature/ebb.stet","number":58}],"flow":"guard","traits":[],"vectors":[]},{"name":"statement","text":"  const x5 = self.s;","lines":[{"file":"site/src/nature/ebb.stet","number":59}],"flow":"next","traits":[],"vectors":[]},{"name":"statement","text":"  const x6 = cell - 160;","lines":[{"file":"site/src/nature/ebb.stet","number":59}],"flow":"next","traits":[],"vectors":[]},{"name":"statement","text":"  const x7 = ebb_mixing$6yqbunmal(x5.a[$ix(x6, x5.length, \"site/src/nature/ebb.stet:59\")]);","lines":[{"file":"site/src/nature/ebb.stet","number":59}],"flow":"guard","traits":[],"vectors":[]},{"name":"statement","text":"  const x8 = ebb_mixing$6yqbunmal(-x5.a[$ix(cell, x5.length, \"site/src/nature/ebb.stet:59\")]);","lines":[{"file":"site/src/nature/ebb.stet","number":59}],"flow":"guard","traits":[],"vectors":[]},{"name":"statement","text":"  const x9 = self.m;","lines":[{"file":"site/src/nature/ebb.stet","number":60}],"flow":"next","traits":[],"vectors":[]},{"name":"statement","text":"  return Math.fround(Math.fround(Math.fround(Math.fround(x9.a[$ix(x2, x9.length, \"site/src/nature/ebb.stet:60\")] * x3) + Math.fround(x9.a[$ix(cell + 1, x9.length, \"site/src/nature/ebb.stet:60\")] * x4)) + Math.fround(Math.fround(x9.a[x6] * x7) + Math.fround(x9.a[$ix(cell + 160, x9.length, \"site/src/nature/ebb.stet:61\")] * x8))) / Math.fround(Math.fround(Math.fround(x3 + x4) + x7) + x8));","lines":[{"file":"site/src/nature/ebb.stet","number":62}],"flow":"guard","traits":[],"vectors":[]},{"name":"statement","text":"};","lines":[{"file":"site/src/nature/ebb.stet","number":62}],"flow":"next","traits":[],"vectors":[]}]},{"name":"ebb_mixing$6yqbunmal","language":"JavaScript","notes":[],"instructions":[{"name":"statement","text":"const ebb_mixing$6yqbunmal = inflow => inflow > 0 ? Math.fround(0.029999999329447746 + inflow) : 0.029999999329447746;","lines":[{"file":"site/src/nature/ebb.stet","number":65}],"flow":"next","traits":[],"vectors":[]}]},{"name":"land_Land_new$4ncfzqdvl","language":"JavaScript","notes":[],"instructions":[{"name":"statement","text":"const land_Land_new$4ncfzqdvl = depths => ({ p: Slice_map$cz1m38fx3(depths, depth => {","lines":[{"file":"site/src/nature/land.stet","number":16}],"flow":"next","traits":[],"vectors":[]},{"name":"statement","text":"  if (depth < -0.800000011920929) {","lines":[{"file":"site/src/nature/land.stet","number":18}],"flow":"next","traits":[],"vectors":[]},{"name":"statement","text":"    const x = Math.fround(Math.fround(depth - -190) / 120);","lines":[{"file":"site/src/nature/land.stet","number":18}],"flow":"next","traits":[],"vectors":[]},{"name":"statement","text":"    const x2 = x > 0 ? x : 0;","lines":[{"file":"site/src/nature/land.stet","number":18}],"flow":"next","traits":[],"vectors":[]},{"name":"statement","text":"    const x3 = x2 > 1 ? 1 : x2;","lines":[{"file":"site/src/nature/land.stet","number":18}],"flow":"next","traits":[],"vectors":[]},{"name":"statement","text":"    return Math.fround(Math.fround(x3 * x3) * Math.fround(3 - Math.fround(2 * x3)));","lines":[{"file":"site/src/nature/land.stet","number":19}],"flow":"next","traits":[],"vectors":[]},{"name":"statement","text":"  }","lines":[{"file":"site/src/nature/land.stet","number":19}],"flow":"next","traits":[],"vectors":[]},{"name":"statement","text":"  return 0;","lines":[{"file":"site/src/nature/land.stet","number":21}],"flow":"next","traits":[],"vectors":[]},{"name":"statement","text":"}), s: grid_empty_field$o21cvwq65() });","lines":[{"file":"site/src/nature/land.stet","number":13}],"flow":"next","traits":[],"vectors":[]}]},{"name":"land_Land_step$aldi9ljuh","language":"JavaScript","notes":[],"instructions":[{"name":"statement","text":"const land_Land_step$aldi9ljuh = (self, bed, sea) => {","lines":[{"file":"site/src/nature/land.stet","number":26}],"flow":"next","traits":[],"vectors":[]},{"name":"statement","text":"  const x = grid_empty_field$o21cvwq65();","lines":[{"file":"site/src/nature/land.stet","number":27}],"flow":"next","traits":[],"vectors":[]},{"name":"statement","text":"  const x2 = self.s;","lines":[{"file":"site/src/nature/land.stet","number":27}],"flow":"next","traits":[],"vectors":[]},{"name":"statement","text":"  self.s = x;","lines":[{"file":"site/src/nature/land.stet","number":27}],"flow":"next","traits":[],"vectors":[]},{"name":"statement","text":"  grid_each_cell$7aodab3mt(cell => {","lines":[{"file":"site/src/nature/land.stet","number":28}],"flow":"next","traits":[],"vectors":[]},{"name":"statement","text":"    let x3 = sea.d;","lines":[{"file":"site/src/nature/land.stet","number":29}],"flow":"next","traits":[],"vectors":[]},{"name":"statement","text":"    const x4 = -x3.a[$ix(cell, x3.length, \"site/src/nature/land.stet:29\")];","lines":[{"file":"site/src/nature/land.stet","number":29}],"flow":"guard","traits":[],"vectors":[]},{"name":"statement","text":"    x3 = self.p;","lines":[{"file":"site/src/nature/land.stet","number":30}],"flow":"next","traits":[],"vectors":[]},{"name":"statement","text":"    cell < x3.length || $stop($kindIndex, \"site/src/nature/land.stet:30\");","lines":[{"file":"site/src/nature/land.stet","number":30}],"flow":"guard","traits":[],"vectors":[]},{"name":"statement","text":"    x3.a[cell] = Math.fround(x3.a[cell] + (x4 > 0.800000011920929 ? Math.fround(Math.fround(1 - x3.a[cell]) / Math.fround(25 + x4)) : Math.fround(x3.a[cell] * -0.15000000596046448)));","lines":[{"file":"site/src/nature/land.stet","number":30}],"flow":"next","traits":[],"vectors":[]},{"name":"statement","text":"    if (x4 > 0 && column_Column_bedrock$7bg042pux(bed.c[cell] ?? $noItem(\"site/src/nature/land.stet:36\")) === 0 /* basalt */) land_Land_run_off$2xdt3upq4(self, bed, sea, cell, Math.fround(x2.a[$ix(cell, x2.length, \"site/src/nature/land.stet:37\")] + 1));","lines":[{"file":"site/src/nature/land.stet","number":36}],"flow":"guard","traits":[],"vectors":[]},{"name":"statement","text":"  });","lines":[{"file":"site/src/nature/land.stet","number":36}],"flow":"next","traits":[],"vectors":[]},{"name":"statement","text":"};","lines":[{"file":"site/src/nature/land.stet","number":36}],"flow":"next","traits":[],"vectors":[]}]},{"name":"land_Land_run_off$2xdt3upq4","language":"JavaScript","notes":[],"instructions":[{"name":"statement","text":"const land_Land_run_off$2xdt3upq4 = (self, bed, sea, cell, water) => {","lines":[{"file":"site/src/nature/land.stet","number":43}],"flow":"next","traits":[],"vectors":[]},{"name":"statement","text":"  const x = sea.d;","lines":[{"file":"site/src/nature/land.stet","number":44}],"flow":"next","traits":[],"vectors":[]},{"name":"statement","text":"  const x2 = land_steepest_way_down$97maqwkye(x, cell);","lines":[{"file":"site/src/nature/land.stet","number":44}],"flow":"next","traits":[],"vectors":[]},{"name":"statement","text":"  const x3 = x2[0];","lines":[{"file":"site/src/nature/land.stet","number":44}],"flow":"next","traits":[],"vectors":[]},{"name":"statement","text":"  const x4 = x2[1];","lines":[{"file":"site/src/nature/land.stet","number":44}],"flow":"next","traits":[],"vectors":[]},{"name":"statement","text":"  if (x3 !== cell) {","lines":[{"file":"site/src/nature/land.stet","number":45}],"flow":"next","traits":[],"vectors":[]},{"name":"statement","text":"    seabed_Seabed_quarry$ji1ob8ocv(bed, cell, grid_millimeters$g1c7kwoam(Math.fround(Math.fround(0.0005000000237487257 * Math.fround(Math.fround(Math.sqrt(water)) - 1)) * Math.min(x4, -x.a[$ix(cell, x.length, \"site/src/nature/land.stet:46\")]))));","lines":[{"file":"site/src/nature/land.stet","number":46}],"flow":"guard","traits":[],"vectors":[]},{"name":"statement","text":"    if (x.a[$ix(x3, x.length, \"site/src/nature/land.stet:47\")] > 0) {","lines":[{"file":"site/src/nature/land.stet","number":47}],"flow":"guard","traits":[],"vectors":[]},{"name":"statement","text":"      ebb_Ebb_muddy$lo0rfz6a6(sea.e, x3, Math.fround(water / Math.fround(water + 250)));","lines":[{"file":"site/src/nature/land.stet","number":48}],"flow":"next","traits":[],"vectors":[]},{"name":"statement","text":"    } else {","lines":[{"file":"site/src/nature/land.stet","number":48}],"flow":"next","traits":[],"vectors":[]},{"name":"statement","text":"      const x5 = self.s;","lines":[{"file":"site/src/nature/land.stet","number":50}],"flow":"next","traits":[],"vectors":[]},{"name":"statement","text":"      const x6 = Math.fround(x5.a[$ix(x3, x5.length, \"site/src/nature/land.stet:50\")] + water);","lines":[{"file":"site/src/nature/land.stet","number":50}],"flow":"guard","traits":[],"vectors":[]},{"name":"statement","text":"      x5.a[x3] = x6;","lines":[{"file":"site/src/nature/land.stet","number":50}],"flow":"next","traits":[],"vectors":[]},{"name":"statement","text":"    }","lines":[{"file":"site/src/nature/land.stet","number":50}],"flow":"next","traits":[],"vectors":[]},{"name":"statement","text":"  }","lines":[{"file":"site/src/nature/land.stet","number":50}],"flow":"next","traits":[],"vectors":[]},{"name":"statement","text":"};","lines":[{"file":"site/src/nature/land.stet","number":50}],"flow":"next","traits":[],"vectors":[]}]},{"name":"land_steepest_way_down$97maqwkye","language":"JavaScript","notes":[],"instructions":[{"name":"statement","text":"const land_steepest_way_down$97maqwkye = (depths, cell) => {","lines":[{"file":"site/src/nature/land.stet","number":57}],"flow":"next","traits":[],"vectors":[]},{"name":"statement","text":"  const length = depths.length;","lines":[{"file":"site/src/nature/land.stet","number":57}],"flow":"next","traits":[],"vectors":[]},{"name":"statement","text":"  const a = depths.a;","lines":[{"file":"site/src/nature/land.stet","number":57}],"flow":"next","traits":[],"vectors":[]},{"name":"statement","text":"  let x = cell;","lines":[{"file":"site/src/nature/land.stet","number":60}],"flow":"next","traits":[],"vectors":[]},{"name":"statement","text":"  let x2 = 0;","lines":[{"file":"site/src/nature/land.stet","number":60}],"flow":"next","traits":[],"vectors":[]},{"name":"statement","text":"  for (let x3 = 0; x3 < 8; x3++) {","lines":[{"file":"site/src/nature/land.stet","number":60}],"flow":"next","traits":[],"vectors":[]},{"name":"statement","text":"    const x4 = cell + waysOut$cz1m38fx3[x3];","lines":[{"file":"site/src/nature/land.stet","number":61}],"flow":"next","traits":[],"vectors":[]},{"name":"statement","text":"    const x5 = Math.fround(Math.fround(a[$ix(x4, length, \"site/src/nature/land.stet:61\")] - a[$ix(cell, length, \"site/src/nature/land.stet:61\")]) * (x3 < 4 ? 1 : 0.7071067690849304));","lines":[{"file":"site/src/nature/land.stet","number":61}],"flow":"guard","traits":[],"vectors":[]},{"name":"statement","text":"    if (x2 < x5) {","lines":[{"file":"site/src/nature/land.stet","number":62}],"flow":"next","traits":[],"vectors":[]},{"name":"statement","text":"      x = x4;","lines":[{"file":"site/src/nature/land.stet","number":57}],"flow":"next","traits":[],"vectors":[]},{"name":"statement","text":"      x2 = x5;","lines":[{"file":"site/src/nature/land.stet","number":57}],"flow":"next","traits":[],"vectors":[]},{"name":"statement","text":"    }","lines":[{"file":"site/src/nature/land.stet","number":57}],"flow":"next","traits":[],"vectors":[]},{"name":"statement","text":"  }","lines":[{"file":"site/src/nature/land.stet","number":57}],"flow":"next","traits":[],"vectors":[]},{"name":"statement","text":"  x < 25600 || $stop($kindWhere, \"site/src/nature/land.stet:65\" + \" (not a valid Cell)\");","lines":[{"file":"site/src/nature/land.stet","number":65}],"flow":"guard","traits":[],"vectors":[]},{"name":"statement","text":"  return [x, x2];","lines":[{"file":"site/src/nature/land.stet","number":65}],"flow":"next","traits":[],"vectors":[]},{"name":"statement","text":"};","lines":[{"file":"site/src/nature/land.stet","number":65}],"flow":"next","traits":[],"vectors":[]}]},{"name":"patchwork_Patchwork_new$e47r6qsrv","language":"JavaScript","notes":[],"instructions":[{"name":"statement","text":"const patchwork_Patchwork_new$e47r6qsrv = (seed, size, centuries) => {","lines":[{"file":"site/src/nature/patchwork.stet","number":9}],"flow":"next","traits":[],"vectors":[]},{"name":"statement","text":"  const x = Math.imul(($low32(seed) | 0) + 1, -1640531535);","lines":[{"file":"site/src/nature/patchwork.stet","number":9}],"flow":"next","traits":[],"vectors":[]},{"name":"statement","text":"  const x2 = Math.imul(x ^ (x >>> 15), 739982445);","lines":[{"file":"site/src/nature/patchwork.stet","number":9}],"flow":"next","traits":[],"vectors":[]},{"name":"statement","text":"  const x3 = Math.imul(x2 ^ (x2 >>> 12), 695872825);","lines":[{"file":"site/src/nature/patchwork.stet","number":9}],"flow":"next","traits":[],"vectors":[]},{"name":"statement","text":"  const x4 = Math.imul(($low32($add(seed, 1, \"site/src/nature/patchwork.stet:10\")) | 0) + 1, -1640531535);","lines":[{"file":"site/src/nature/patchwork.stet","number":10}],"flow":"guard","traits":[],"vectors":[]},{"name":"statement","text":"  const x5 = Math.imul(x4 ^ (x4 >>> 15), 739982445);","lines":[{"file":"site/src/nature/patchwork.stet","number":10}],"flow":"next","traits":[],"vectors":[]},{"name":"statement","text":"  const x6 = Math.imul(x5 ^ (x5 >>> 12), 695872825);","lines":[{"file":"site/src/nature/patchwork.stet","number":10}],"flow":"next","traits":[],"vectors":[]},{"name":"statement","text":"  const x7 = { v: grid_empty_field$o21cvwq65(), o: { x: Math.fround(Math.fround(Math.fround((x3 ^ (x3 >>> 15)) >>> 8) * 5.960464477539063e-8) * 500), y: Math.fround(Math.fround(Math.fround((x6 ^ (x6 >>> 15)) >>> 8) * 5.960464477539063e-8) * 500) }, s: size, c: centuries };","lines":[{"file":"site/src/nature/patchwork.stet","number":10}],"flow":"next","traits":[],"vectors":[]},{"name":"statement","text":"  for (let x8 = 0; x8 < 160; x8++) patchwork_Patchwork_renew$cpj6ek9ld(x7, x8, 0);","lines":[{"file":"site/src/nature/patchwork.stet","number":11}],"flow":"next","traits":[],"vectors":[]},{"name":"statement","text":"  return x7;","lines":[{"file":"site/src/nature/patchwork.stet","number":12}],"flow":"next","traits":[],"vectors":[]},{"name":"statement","text":"};","lines":[{"file":"site/src/nature/patchwork.stet","number":12}],"flow":"next","traits":[],"vectors":[]}]},{"name":"patchwork_Patchwork_at$9ow5d3w9y","language":"JavaScript","notes":[],"instructions":[{"name":"statement","text":"const patchwork_Patchwork_at$9ow5d3w9y = (self, cell) => {","lines":[{"file":"site/src/nature/patchwork.stet","number":15}],"flow":"next","traits":[],"vectors":[]},{"name":"statement","text":"  const x = self.v;","lines":[{"file":"site/src/nature/patchwork.stet","number":15}],"flow":"next","traits":[],"vectors":[]},{"name":"statement","text":"  return x.a[$ix(cell, x.length, \"site/src/nature/patchwork.stet:15\")];","lines":[{"file":"site/src/nature/patchwork.stet","number":15}],"flow":"guard","traits":[],"vectors":[]},{"name":"statement","text":"};","lines":[{"file":"site/src/nature/patchwork.stet","number":15}],"flow":"next","traits":[],"vectors":[]}]},{"name":"patchwork_Patchwork_creep$i7b0q7amz","language":"JavaScript","notes":[],"instructions":[{"name":"statement","text":"const patchwork_Patchwork_creep$i7b0q7amz = (self, century) => patchwork_Patchwork_renew$cpj6ek9ld(self, typeof century == \"number\" ? century % 160 : $remX(century, 160), century);","lines":[{"file":"site/src/nature/patchwork.stet","number":18}],"flow":"next","traits":[],"vectors":[]}]},{"name":"patchwork_Patchwork_renew$cpj6ek9ld","language":"JavaScript","notes":[],"instructions":[{"name":"statement","text":"const patchwork_Patchwork_renew$cpj6ek9ld = (self, row, century) => {","lines":[{"file":"site/src/nature/patchwork.stet","number":20}],"flow":"next","traits":[],"vectors":[]},{"name":"statement","text":"  let $1, $2, $3;","lines":[{"file":"site/src/nature/patchwork.stet","number":20}],"flow":"next","traits":[],"vectors":[]},{"name":"statement","text":"  const x = self.o;","lines":[{"file":"site/src/nature/patchwork.stet","number":21}],"flow":"next","traits":[],"vectors":[]},{"name":"statement","text":"  const x2 = Math.fround(x.x + Math.fround($f32(century) / self.c));","lines":[{"file":"site/src/nature/patchwork.stet","number":21}],"flow":"next","traits":[],"vectors":[]},{"name":"statement","text":"  const x3 = Math.fround(x.y + 0);","lines":[{"file":"site/src/nature/patchwork.stet","number":21}],"flow":"next","traits":[],"vectors":[]},{"name":"statement","text":"  let x4 = typeof row == \"number\" && (($1 = row * 160) === ($1 | 0) || $1 <= $MAX) ? $1 : $mul(row, 160, \"site/src/nature/patchwork.stet:22\");","lines":[{"file":"site/src/nature/patchwork.stet","number":22}],"flow":"guard","traits":[],"vectors":[]},{"name":"statement","text":"  const x5 = typeof row == \"number\" && (($2 = row + 1) === ($2 | 0) || $2 <= $MAX) && (($3 = $2 * 160) === ($3 | 0) || $3 <= $MAX) ? $3 : $mul($addX(row, 1), 160, \"site/src/nature/patchwork.stet:22\");","lines":[{"file":"site/src/nature/patchwork.stet","number":22}],"flow":"guard","traits":[],"vectors":[]},{"name":"statement","text":"  const x6 = self.v;","lines":[{"file":"site/src/nature/patchwork.stet","number":22}],"flow":"next","traits":[],"vectors":[]},{"name":"statement","text":"  for (; x4 < x5; x4++) {","lines":[{"file":"site/src/nature/patchwork.stet","number":22}],"flow":"next","traits":[],"vectors":[]},{"name":"statement","text":"    x4 < x6.length || $stop($kindIndex, \"site/src/nature/patchwork.stet:23\");","lines":[{"file":"site/src/nature/patchwork.stet","number":23}],"flow":"guard","traits":[],"vectors":[]},{"name":"statement","text":"    x4 < 25600 || $stop($kindWhere, \"site/src/nature/patchwork.stet:23\" + \" (not a valid Cell)\");","lines":[{"file":"site/src/nature/patchwork.stet","number":23}],"flow":"guard","traits":[],"vectors":[]},{"name":"statement","text":"    const x7 = grid_place_of$jqabguyes(x4);","lines":[{"file":"site/src/nature/patchwork.stet","number":23}],"flow":"next","traits":[],"vectors":[]},{"name":"statement","text":"    const x8 = x7.x;","lines":[{"file":"site/src/nature/patchwork.stet","number":23}],"flow":"next","traits":[],"vectors":[]},{"name":"statement","text":"    const x9 = x7.y;","lines":[{"file":"site/src/nature/patchwork.stet","number":23}],"flow":"next","traits":[],"vectors":[]},{"name":"statement","text":"    const x10 = self.s;","lines":[{"file":"site/src/nature/patchwork.stet","number":23}],"flow":"next","traits":[],"vectors":[]},{"name":"statement","text":"    const x11 = Math.fround(Math.fround(Math.fround(Math.fround(x8 * 0.800000011920929) + Math.fround(-x9 * 0.6000000238418579)) / x10) + x2);","lines":[{"file":"site/src/nature/patchwork.stet","number":23}],"flow":"next","traits":[],"vectors":[]},{"name":"statement","text":"    const x12 = Math.fround(Math.fround(Math.fround(Math.fround(x9 * 0.800000011920929) + Math.fround(x8 * 0.6000000238418579)) / x10) + x3);","lines":[{"file":"site/src/nature/patchwork.stet","number":23}],"flow":"next","traits":[],"vectors":[]},{"name":"statement","text":"    const x13 = Math.floor(x11);","lines":[{"file":"site/src/nature/patchwork.stet","number":23}],"flow":"next","traits":[],"vectors":[]},{"name":"statement","text":"    const x14 = Math.floor(x12);","lines":[{"file":"site/src/nature/patchwork.stet","number":23}],"flow":"next","traits":[],"vectors":[]},{"name":"statement","text":"    const x15 = (((x13 > -16777216 ? (x13 < 16777216 ? x13 | 0 : 16777216) : -16777216) | 0) + Math.imul(x14 > -16777216 ? (x14 < 16777216 ? x14 | 0 : 16777216) : -16777216, 1664525)) | 0;","lines":[{"file":"site/src/nature/patchwork.stet","number":23}],"flow":"next","traits":[],"vectors":[]},{"name":"statement","text":"    const x16 = Math.fround(Math.fround(Math.fround(x11 - x13) - 0) * 1);","lines":[{"file":"site/src/nature/patchwork.stet","number":23}],"flow":"next","traits":[],"vectors":[]},{"name":"statement","text":"    const x17 = x16 > 0 ? x16 : 0;","lines":[{"file":"site/src/nature/patchwork.stet","number":23}],"flow":"next","traits":[],"vectors":[]},{"name":"statement","text":"    const x18 = x17 > 1 ? 1 : x17;","lines":[{"file":"site/src/nature/patchwork.stet","number":23}],"flow":"next","traits":[],"vectors":[]},{"name":"statement","text":"    const x19 = Math.fround(Math.fround(x18 * x18) * Math.fround(3 - Math.fround(2 * x18)));","lines":[{"file":"site/src/nature/patchwork.stet","number":23}],"flow":"next","traits":[],"vectors":[]},{"name":"statement","text":"    const x20 = Math.fround(Math.fround(Math.fround(x12 - x14) - 0) * 1);","lines":[{"file":"site/src/nature/patchwork.stet","number":23}],"flow":"next","traits":[],"vectors":[]},{"name":"statement","text":"    const x21 = x20 > 0 ? x20 : 0;","lines":[{"file":"site/src/nature/patchwork.stet","number":23}],"flow":"next","traits":[],"vectors":[]},{"name":"statement","text":"    const x22 = x21 > 1 ? 1 : x21;","lines":[{"file":"site/src/nature/patchwork.stet","number":23}],"flow":"next","traits":[],"vectors":[]},{"name":"statement","text":"    const x23 = Math.fround(Math.fround(x22 * x22) * Math.fround(3 - Math.fround(2 * x22)));","lines":[{"file":"site/src/nature/patchwork.stet","number":23}],"flow":"next","traits":[],"vectors":[]},{"name":"statement","text":"    const x24 = (x15 + 1) | 0;","lines":[{"file":"site/src/nature/patchwork.stet","number":23}],"flow":"next","traits":[],"vectors":[]},{"name":"statement","text":"    const x25 = Math.imul(x24, -1640531535);","lines":[{"file":"site/src/nature/patchwork.stet","number":23}],"flow":"next","traits":[],"vectors":[]},{"name":"statement","text":"    const x26 = Math.imul(x25 ^ (x25 >>> 15), 739982445);","lines":[{"file":"site/src/nature/patchwork.stet","number":23}],"flow":"next","traits":[],"vectors":[]},{"name":"statement","text":"    const x27 = Math.imul(x26 ^ (x26 >>> 12), 695872825);","lines":[{"file":"site/src/nature/patchwork.stet","number":23}],"flow":"next","traits":[],"vectors":[]},{"name":"statement","text":"    const x28 = Math.fround(Math.fround((x27 ^ (x27 >>> 15)) >>> 8) * 5.960464477539063e-8);","lines":[{"file":"site/src/nature/patchwork.stet","number":23}],"flow":"next","traits":[],"vectors":[]},{"name":"statement","text":"    const x29 = Math.imul(x24 + 1, -1640531535);","lines":[{"file":"site/src/nature/patchwork.stet","number":23}],"flow":"next","traits":[],"vectors":[]},{"name":"statement","text":"    const x30 = Math.imul(x29 ^ (x29 >>> 15), 739982445);","lines":[{"file":"site/src/nature/patchwork.stet","number":23}],"flow":"next","traits":[],"vectors":[]},{"name":"statement","text":"    const x31 = Math.imul(x30 ^ (x30 >>> 12), 695872825);","lines":[{"file":"site/src/nature/patchwork.stet","number":23}],"flow":"next","traits":[],"vectors":[]},{"name":"statement","text":"    const x32 = Math.fround(x28 + Math.fround(Math.fround(Math.fround(Math.fround((x31 ^ (x31 >>> 15)) >>> 8) * 5.960464477539063e-8) - x28) * x19));","lines":[{"file":"site/src/nature/patchwork.stet","number":23}],"flow":"next","traits":[],"vectors":[]},{"name":"statement","text":"    const x33 = (((x15 + 1664525) | 0) + 1) | 0;","lines":[{"file":"site/src/nature/patchwork.stet","number":23}],"flow":"next","traits":[],"vectors":[]},{"name":"statement","text":"    const x34 = Math.imul(x33, -1640531535);","lines":[{"file":"site/src/nature/patchwork.stet","number":23}],"flow":"next","traits":[],"vectors":[]},{"name":"statement","text":"    const x35 = Math.imul(x34 ^ (x34 >>> 15), 739982445);","lines":[{"file":"site/src/nature/patchwork.stet","number":23}],"flow":"next","traits":[],"vectors":[]},{"name":"statement","text":"    const x36 = Math.imul(x35 ^ (x35 >>> 12), 695872825);","lines":[{"file":"site/src/nature/patchwork.stet","number":23}],"flow":"next","traits":[],"vectors":[]},{"name":"statement","text":"    const x37 = Math.fround(Math.fround((x36 ^ (x36 >>> 15)) >>> 8) * 5.960464477539063e-8);","lines":[{"file":"site/src/nature/patchwork.stet","number":23}],"flow":"next","traits":[],"vectors":[]},{"name":"statement","text":"    const x38 = Math.imul(x33 + 1, -1640531535);","lines":[{"file":"site/src/nature/patchwork.stet","number":23}],"flow":"next","traits":[],"vectors":[]},{"name":"statement","text":"    const x39 = Math.imul(x38 ^ (x38 >>> 15), 739982445);","lines":[{"file":"site/src/nature/patchwork.stet","number":23}],"flow":"next","traits":[],"vectors":[]},{"name":"statement","text":"    const x40 = Math.imul(x39 ^ (x39 >>> 12), 695872825);","lines":[{"file":"site/src/nature/patchwork.stet","number":23}],"flow":"next","traits":[],"vectors":[]},{"name":"statement","text":"    x6.a[x4] = Math.fround(x32 + Math.fround(Math.fround(Math.fround(x37 + Math.fround(Math.fround(Math.fround(Math.fround((x40 ^ (x40 >>> 15)) >>> 8) * 5.960464477539063e-8) - x37) * x19)) - x32) * x23));","lines":[{"file":"site/src/nature/patchwork.stet","number":23}],"flow":"next","traits":[],"vectors":[]},{"name":"statement","text":"  }","lines":[{"file":"site/src/nature/patchwork.stet","number":23}],"flow":"next","traits":[],"vectors":[]},{"name":"statement","text":"};","lines":[{"file":"site/src/nature/patchwork.stet","number":23}],"flow":"next","traits":[],"vectors":[]}]},{"name":"sea_Sea_new$aa32r0kqo","language":"JavaScript","notes":[],"instructions":[{"name":"statement","text":"const sea_Sea_new$aa32r0kqo = (bed, swell) => {","lines":[{"file":"site/src/nature/sea.stet","number":10}],"flow":"next","traits":[],"vectors":[]},{"name":"statement","text":"  const x = List_filledBy$8mhky6cyp(25600, cell => grid_meters$6ac8c59xy(seabed_Seabed_depth$2kaohtk7v(bed, cell)));","lines":[{"file":"site/src/nature/sea.stet","number":11}],"flow":"next","traits":[],"vectors":[]},{"name":"statement","text":"  return { d: x, w: waves_Waves_new$96gmn5nwi(swell, x), e: ebb_Ebb_new$f7g7r0dc() };","lines":[{"file":"site/src/nature/sea.stet","number":12}],"flow":"next","traits":[],"vectors":[]},{"name":"statement","text":"};","lines":[{"file":"site/src/nature/sea.stet","number":12}],"flow":"next","traits":[],"vectors":[]}]},{"name":"sea_Sea_step$912m42d1i","language":"JavaScript","notes":[],"instructions":[{"name":"statement","text":"const sea_Sea_step$912m42d1i = (self, swell) => {","lines":[{"file":"site/src/nature/sea.stet","number":15}],"flow":"next","traits":[],"vectors":[]},{"name":"statement","text":"  waves_Waves_step$des2oybk0(self.w, swell, self.d);","lines":[{"file":"site/src/nature/sea.stet","number":16}],"flow":"next","traits":[],"vectors":[]},{"name":"statement","text":"  ebb_Ebb_step$fiqp7jg6h(self.e, self.d, self.w.e);","lines":[{"file":"site/src/nature/sea.stet","number":17}],"flow":"next","traits":[],"vectors":[]},{"name":"statement","text":"};","lines":[{"file":"site/src/nature/sea.stet","number":17}],"flow":"next","traits":[],"vectors":[]}]},{"name":"sea_Sea_sound$eoxg7zqqw","language":"JavaScript","notes":[],"instructions":[{"name":"statement","text":"const sea_Sea_sound$eoxg7zqqw = (self, bed) => {","lines":[{"file":"site/src/nature/sea.stet","number":20}],"flow":"next","traits":[],"vectors":[]},{"name":"statement","text":"  const x = self.d;","lines":[{"file":"site/src/nature/sea.stet","number":20}],"flow":"next","traits":[],"vectors":[]},{"name":"statement","text":"  for (let x2 = 0; x2 < 25600; x2++) {","lines":[{"file":"site/src/nature/sea.stet","number":21}],"flow":"next","traits":[],"vectors":[]},{"name":"statement","text":"    x2 < x.length || $stop($kindIndex, \"site/src/nature/sea.stet:21\");","lines":[{"file":"site/src/nature/sea.stet","number":21}],"flow":"guard","traits":[],"vectors":[]},{"name":"statement","text":"    const x3 = grid_meters$6ac8c59xy(seabed_Seabed_depth$2kaohtk7v(bed, x2));","lines":[{"file":"site/src/nature/sea.stet","number":21}],"flow":"next","traits":[],"vectors":[]},{"name":"statement","text":"    x.a[x2] = x3;","lines":[{"file":"site/src/nature/sea.stet","number":21}],"flow":"next","traits":[],"vectors":[]},{"name":"statement","text":"  }","lines":[{"file":"site/src/nature/sea.stet","number":21}],"flow":"next","traits":[],"vectors":[]},{"name":"statement","text":"};","lines":[{"file":"site/src/nature/sea.stet","number":21}],"flow":"next","traits":[],"vectors":[]}]},{"name":"slopes_step$96a1sj58y","language":"JavaScript","notes":[],"instructions":[{"name":"statement","text":"const slopes_step$96a1sj58y = (bed, depths) => grid_each_cell$mxziutxul(cell => {","lines":[{"file":"site/src/nature/slopes.stet","number":20}],"flow":"next","traits":[],"vectors":[]},{"name":"statement","text":"  let $1, $2, $3, $4;","lines":[{"file":"site/src/nature/slopes.stet","number":20}],"flow":"next","traits":[],"vectors":[]},{"name":"statement","text":"  const x = bed.c[cell] ?? $noItem(\"site/src/nature/slopes.stet:22\");","lines":[{"file":"site/src/nature/slopes.stet","number":22}],"flow":"guard","traits":[],"vectors":[]},{"name":"statement","text":"  if (column_Column_top$2egtrwq0l(x) !== x.f) {","lines":[{"file":"site/src/nature/slopes.stet","number":22}],"flow":"next","traits":[],"vectors":[]},{"name":"statement","text":"    slopes_slump$bkqxkgsyg(bed, cell, cell + neighbors$f3b01dnp6[($1 = bed.e, $2 = (cell / 160) | 0, typeof $1 == \"number\" && (($3 = $1 + cell) === ($3 | 0) || $3 <= $MAX) && (($4 = $3 + $2) === ($4 | 0) || $4 <= $MAX) ? $4 | 0 : Number(BigInt.asIntN(32, BigInt($1) + BigInt(cell) + BigInt($2)))) & 3]);","lines":[{"file":"site/src/nature/slopes.stet","number":25}],"flow":"next","traits":["wide"],"vectors":[]},{"name":"statement","text":"    slopes_drift$5a9q23xd2(bed, cell, depths);","lines":[{"file":"site/src/nature/slopes.stet","number":26}],"flow":"next","traits":[],"vectors":[]},{"name":"statement","text":"    slopes_harden$hz6xfuqfw(bed, cell, depths.a[$ix(cell, depths.length, \"site/src/nature/slopes.stet:27\")]);","lines":[{"file":"site/src/nature/slopes.stet","number":27}],"flow":"guard","traits":[],"vectors":[]},{"name":"statement","text":"  }","lines":[{"file":"site/src/nature/slopes.stet","number":27}],"flow":"next","traits":[],"vectors":[]},{"name":"statement","text":"});","lines":[{"file":"site/src/nature/slopes.stet","number":27}],"flow":"next","traits":[],"vectors":[]}]},{"name":"slopes_slump$bkqxkgsyg","language":"JavaScript","notes":[],"instructions":[{"name":"statement","text":"const slopes_slump$bkqxkgsyg = (bed, from, to) => {","lines":[{"file":"site/src/nature/slopes.stet","number":31}],"flow":"next","traits":[],"vectors":[]},{"name":"statement","text":"  let $1, $2, $3;","lines":[{"file":"site/src/nature/slopes.stet","number":31}],"flow":"next","traits":[],"vectors":[]},{"name":"statement","text":"  const x = ($1 = seabed_Seabed_depth$2kaohtk7v(bed, to), $2 = seabed_Seabed_depth$2kaohtk7v(bed, from), typeof $1 == \"number\" && typeof $2 == \"number\" && (($3 = $1 - $2) === ($3 | 0) || $3 <= $MAX && $3 >= -$MAX) ? $3 : $sub($1, $2, \"site/src/nature/slopes.stet:32\"));","lines":[{"file":"site/src/nature/slopes.stet","number":32}],"flow":"guard","traits":[],"vectors":[]},{"name":"statement","text":"  const x2 = seabed_Seabed_depth$2kaohtk7v(bed, from) < 0 ? 1500 : 5000;","lines":[{"file":"site/src/nature/slopes.stet","number":33}],"flow":"next","traits":[],"vectors":[]},{"name":"statement","text":"  if (x > 85000) {","lines":[{"file":"site/src/nature/slopes.stet","number":34}],"flow":"next","traits":[],"vectors":[]},{"name":"statement","text":"    const x3 = typeof x == \"number\" ? Math.floor((x - 85000) / 8) : $num((BigInt(x) - 85000n) >> 3n);","lines":[{"file":"site/src/nature/slopes.stet","number":34}],"flow":"next","traits":["wide"],"vectors":[]},{"name":"statement","text":"    typeof x3 == \"number\" || x3 <= 72057594037927936n || $stop($kindWhere, \"site/src/nature/slopes.stet:34\" + \" (not a valid Size)\");","lines":[{"file":"site/src/nature/slopes.stet","number":34}],"flow":"guard","traits":[],"vectors":[]},{"name":"statement","text":"    seabed_Seabed_shatter$jn08ztoig(bed, from, x3);","lines":[{"file":"site/src/nature/slopes.stet","number":34}],"flow":"next","traits":[],"vectors":[]},{"name":"statement","text":"  }","lines":[{"file":"site/src/nature/slopes.stet","number":34}],"flow":"next","traits":[],"vectors":[]},{"name":"statement","text":"  if (x > 30000) {","lines":[{"file":"site/src/nature/slopes.stet","number":35}],"flow":"next","traits":[],"vectors":[]},{"name":"statement","text":"    const x4 = typeof x == \"number\" ? Math.floor((x - 30000) / 4) : $num((BigInt(x) - 30000n) >> 2n);","lines":[{"file":"site/src/nature/slopes.stet","number":36}],"flow":"next","traits":["wide"],"vectors":[]},{"name":"statement","text":"    typeof x4 == \"number\" || x4 <= 72057594037927936n || $stop($kindWhere, \"site/src/nature/slopes.stet:36\" + \" (not a valid Size)\");","lines":[{"file":"site/src/nature/slopes.stet","number":36}],"flow":"guard","traits":[],"vectors":[]},{"name":"statement","text":"    slopes_slide$ef0xsywrw(bed, 0 /* rubble */, from, to, x4);","lines":[{"file":"site/src/nature/slopes.stet","number":36}],"flow":"next","traits":[],"vectors":[]},{"name":"statement","text":"  }","lines":[{"file":"site/src/nature/slopes.stet","number":36}],"flow":"next","traits":[],"vectors":[]},{"name":"statement","text":"  if (x2 < x) {","lines":[{"file":"site/src/nature/slopes.stet","number":39}],"flow":"next","traits":[],"vectors":[]},{"name":"statement","text":"    const x5 = typeof x == \"number\" ? Math.trunc((x - x2) / 4) + 0 : $num((BigInt(x) - BigInt(x2)) / 4n);","lines":[{"file":"site/src/nature/slopes.stet","number":39}],"flow":"next","traits":["wide"],"vectors":[]},{"name":"statement","text":"    x5 >= 0 && (typeof x5 == \"number\" || x5 <= 72057594037927936n) || $stop($kindWhere, \"site/src/nature/slopes.stet:39\" + \" (not a valid Size)\");","lines":[{"file":"site/src/nature/slopes.stet","number":39}],"flow":"guard","traits":[],"vectors":[]},{"name":"statement","text":"    slopes_slide$ef0xsywrw(bed, 1 /* sand */, from, to, x5);","lines":[{"file":"site/src/nature/slopes.stet","number":39}],"flow":"next","traits":[],"vectors":[]},{"name":"statement","text":"  }","lines":[{"file":"site/src/nature/slopes.stet","number":39}],"flow":"next","traits":[],"vectors":[]},{"name":"statement","text":"};","lines":[{"file":"site/src/nature/slopes.stet","number":39}],"flow":"next","traits":[],"vectors":[]}]},{"name":"slopes_drift$5a9q23xd2","language":"JavaScript","notes":[],"instructions":[{"name":"statement","text":"const slopes_drift$5a9q23xd2 = (bed, from, depths) => {","lines":[{"file":"site/src/nature/slopes.stet","number":43}],"flow":"next","traits":[],"vectors":[]},{"name":"statement","text":"  let $1, $2, $3;","lines":[{"file":"site/src/nature/slopes.stet","number":43}],"flow":"next","traits":[],"vectors":[]},{"name":"statement","text":"  const length = depths.length;","lines":[{"file":"site/src/nature/slopes.stet","number":43}],"flow":"next","traits":[],"vectors":[]},{"name":"statement","text":"  const a = depths.a;","lines":[{"file":"site/src/nature/slopes.stet","number":43}],"flow":"next","traits":[],"vectors":[]},{"name":"statement","text":"  const x = depths.a[$ix(from, depths.length, \"site/src/nature/slopes.stet:44\")];","lines":[{"file":"site/src/nature/slopes.stet","number":44}],"flow":"guard","traits":[],"vectors":[]},{"name":"statement","text":"  if (!(x < 3) && (bed.c[from] ?? $noItem(\"site/src/nature/slopes.stet:45\")).s >= 100) {","lines":[{"file":"site/src/nature/slopes.stet","number":45}],"flow":"guard","traits":[],"vectors":[]},{"name":"statement","text":"    const x2 = Math.imul((($1 = bed.e, typeof $1 == \"number\" && (($2 = (0 - $1) * 25600) === ($2 | 0) || $2 >= -$MAX) && (($3 = $2 - from) === ($3 | 0) || $3 >= -$MAX) ? $3 | 0 : $low32($sub($mul($subX(0, $1), 25600, \"site/src/nature/slopes.stet:46\"), from, \"site/src/nature/slopes.stet:46\"))) | 0) + 1, -1640531535);","lines":[{"file":"site/src/nature/slopes.stet","number":46}],"flow":"guard","traits":[],"vectors":[]},{"name":"statement","text":"    const x3 = Math.imul(x2 ^ (x2 >>> 15), 739982445);","lines":[{"file":"site/src/nature/slopes.stet","number":46}],"flow":"next","traits":[],"vectors":[]},{"name":"statement","text":"    const x4 = Math.imul(x3 ^ (x3 >>> 12), 695872825);","lines":[{"file":"site/src/nature/slopes.stet","number":46}],"flow":"next","traits":[],"vectors":[]},{"name":"statement","text":"    const x5 = Math.fround(Math.fround(Math.fround((x4 ^ (x4 >>> 15)) >>> 8) * 5.960464477539063e-8) * 6.2831854820251465);","lines":[{"file":"site/src/nature/slopes.stet","number":46}],"flow":"next","traits":[],"vectors":[]},{"name":"statement","text":"    const x6 = prelude_F32_cos$mmifiwl02(x5);","lines":[{"file":"site/src/nature/slopes.stet","number":46}],"flow":"next","traits":[],"vectors":[]},{"name":"statement","text":"    const x7 = prelude_F32_sin$o4i8wa5gz(x5);","lines":[{"file":"site/src/nature/slopes.stet","number":46}],"flow":"next","traits":[],"vectors":[]},{"name":"statement","text":"    let x8 = from;","lines":[{"file":"site/src/nature/slopes.stet","number":48}],"flow":"next","traits":[],"vectors":[]},{"name":"statement","text":"    let x9 = 1;","lines":[{"file":"site/src/nature/slopes.stet","number":48}],"flow":"next","traits":[],"vectors":[]},{"name":"statement","text":"    let x10;","lines":[{"file":"site/src/nature/slopes.stet","number":48}],"flow":"next","traits":[],"vectors":[]},{"name":"statement","text":"    for (;;) {","lines":[{"file":"site/src/nature/slopes.stet","number":48}],"flow":"next","traits":[],"vectors":[]},{"name":"statement","text":"      if (x9 > 8) {","lines":[{"file":"site/src/nature/slopes.stet","number":48}],"flow":"next","traits":[],"vectors":[]},{"name":"statement","text":"        x10 = x8;","lines":[{"file":"site/src/nature/slopes.stet","number":43}],"flow":"next","traits":[],"vectors":[]},{"name":"statement","text":"        break;","lines":[{"file":"site/src/nature/slopes.stet","number":43}],"flow":"next","traits":[],"vectors":[]},{"name":"statement","text":"      }","lines":[{"file":"site/src/nature/slopes.stet","number":43}],"flow":"next","traits":[],"vectors":[]},{"name":"statement","text":"      const x11 = grid_place_of$jqabguyes(from);","lines":[{"file":"site/src/nature/slopes.stet","number":49}],"flow":"next","traits":[],"vectors":[]},{"name":"statement","text":"      const x12 = Math.fround(x9);","lines":[{"file":"site/src/nature/slopes.stet","number":49}],"flow":"next","traits":[],"vectors":[]},{"name":"statement","text":"      const x13 = grid_cell_at$k8jrf8acu({ x: Math.fround(x11.x + Math.fround(x6 * x12)), y: Math.fround(x11.y + Math.fround(x7 * x12)) });","lines":[{"file":"site/src/nature/slopes.stet","number":49}],"flow":"next","traits":[],"vectors":[]},{"name":"statement","text":"      if (a[$ix(x13, length, \"site/src/nature/slopes.stet:50\")] < x) {","lines":[{"file":"site/src/nature/slopes.stet","number":50}],"flow":"guard","traits":[],"vectors":[]},{"name":"statement","text":"        x10 = x8;","lines":[{"file":"site/src/nature/slopes.stet","number":43}],"flow":"next","traits":[],"vectors":[]},{"name":"statement","text":"        break;","lines":[{"file":"site/src/nature/slopes.stet","number":43}],"flow":"next","traits":[],"vectors":[]},{"name":"statement","text":"      }","lines":[{"file":"site/src/nature/slopes.stet","number":43}],"flow":"next","traits":[],"vectors":[]},{"name":"statement","text":"      if (x9 >= 8) {","lines":[{"file":"site/src/nature/slopes.stet","number":48}],"flow":"next","traits":[],"vectors":[]},{"name":"statement","text":"        x10 = x13;","lines":[{"file":"site/src/nature/slopes.stet","number":43}],"flow":"next","traits":[],"vectors":[]},{"name":"statement","text":"        break;","lines":[{"file":"site/src/nature/slopes.stet","number":43}],"flow":"next","traits":[],"vectors":[]},{"name":"statement","text":"      }","lines":[{"file":"site/src/nature/slopes.stet","number":43}],"flow":"next","traits":[],"vectors":[]},{"name":"statement","text":"      x9++;","lines":[{"file":"site/src/nature/slopes.stet","number":48}],"flow":"next","traits":[],"vectors":[]},{"name":"statement","text":"      x8 = x13;","lines":[{"file":"site/src/nature/slopes.stet","number":48}],"flow":"next","traits":[],"vectors":[]},{"name":"statement","text":"    }","lines":[{"file":"site/src/nature/slopes.stet","number":48}],"flow":"next","traits":[],"vectors":[]},{"name":"statement","text":"    const x14 = Math.fround(Math.fround(x - 0) / 12);","lines":[{"file":"site/src/nature/slopes.stet","number":48}],"flow":"next","traits":[],"vectors":[]},{"name":"statement","text":"    const x15 = x14 > 0 ? x14 : 0;","lines":[{"file":"site/src/nature/slopes.stet","number":48}],"flow":"next","traits":[],"vectors":[]},{"name":"statement","text":"    const x16 = x15 > 1 ? 1 : x15;","lines":[{"file":"site/src/nature/slopes.stet","number":48}],"flow":"next","traits":[],"vectors":[]},{"name":"statement","text":"    slopes_slide$ef0xsywrw(bed, 1 /* sand */, from, x10, grid_millimeters$g1c7kwoam(Math.fround(Math.fround(Math.min(Math.fround(depths.a[x10] - x), 20) * 0.01600000075995922) * Math.fround(Math.fround(x16 * x16) * Math.fround(3 - Math.fround(2 * x16))))));","lines":[{"file":"site/src/nature/slopes.stet","number":55}],"flow":"next","traits":[],"vectors":[]},{"name":"statement","text":"  }","lines":[{"file":"site/src/nature/slopes.stet","number":55}],"flow":"next","traits":[],"vectors":[]},{"name":"statement","text":"};","lines":[{"file":"site/src/nature/slopes.stet","number":55}],"flow":"next","traits":[],"vectors":[]}]},{"name":"slopes_slide$ef0xsywrw","language":"JavaScript","notes":[],"instructions":[{"name":"statement","text":"const slopes_slide$ef0xsywrw = (bed, sediment, from, to, amount) => {","lines":[{"file":"site/src/nature/slopes.stet","number":59}],"flow":"next","traits":[],"vectors":[]},{"name":"statement","text":"  if (grid_is_in_the_deep$j340t62xv(to)) {","lines":[{"file":"site/src/nature/slopes.stet","number":60}],"flow":"next","traits":[],"vectors":[]},{"name":"statement","text":"    seabed_Seabed_spill$gu79y2re4(bed, sediment, from, amount);","lines":[{"file":"site/src/nature/slopes.stet","number":61}],"flow":"next","traits":[],"vectors":[]},{"name":"statement","text":"  } else {","lines":[{"file":"site/src/nature/slopes.stet","number":61}],"flow":"next","traits":[],"vectors":[]},{"name":"statement","text":"    seabed_Seabed_carry$ajltznz4e(bed, sediment, from, to, amount);","lines":[{"file":"site/src/nature/slopes.stet","number":63}],"flow":"next","traits":[],"vectors":[]},{"name":"statement","text":"  }","lines":[{"file":"site/src/nature/slopes.stet","number":63}],"flow":"next","traits":[],"vectors":[]},{"name":"statement","text":"};","lines":[{"file":"site/src/nature/slopes.stet","number":63}],"flow":"next","traits":[],"vectors":[]}]},{"name":"slopes_harden$hz6xfuqfw","language":"JavaScript","notes":[],"instructions":[{"name":"statement","text":"const slopes_harden$hz6xfuqfw = (bed, cell, depth) => {","lines":[{"file":"site/src/nature/slopes.stet","number":69}],"flow":"next","traits":[],"vectors":[]},{"name":"statement","text":"  if ((depth > 12 ? 1500 : 5000) < (bed.c[cell] ?? $noItem(\"site/src/nature/slopes.stet:70\")).s) seabed_Seabed_cement$965sc98cp(bed, 1 /* sand */, cell, 1500);","lines":[{"file":"site/src/nature/slopes.stet","number":70}],"flow":"guard","traits":[],"vectors":[]},{"name":"statement","text":"  if (bed.c[cell].u > 2500) seabed_Seabed_cement$965sc98cp(bed, 0 /* rubble */, cell, 2000);","lines":[{"file":"site/src/nature/slopes.stet","number":74}],"flow":"next","traits":[],"vectors":[]},{"name":"statement","text":"};","lines":[{"file":"site/src/nature/slopes.stet","number":74}],"flow":"next","traits":[],"vectors":[]}]},{"name":"surf_Surf_new$jzjltup9s","language":"JavaScript","notes":[],"instructions":[{"name":"statement","text":"const surf_Surf_new$jzjltup9s = seed => {","lines":[{"file":"site/src/nature/surf.stet","number":22}],"flow":"next","traits":[],"vectors":[]},{"name":"statement","text":"  const x = patchwork_Patchwork_new$e47r6qsrv(seed + 30, 5.5, 2500);","lines":[{"file":"site/src/nature/surf.stet","number":22}],"flow":"next","traits":[],"vectors":[]},{"name":"statement","text":"  return { c: grid_empty_field$o21cvwq65(), f: x };","lines":[{"file":"site/src/nature/surf.stet","number":22}],"flow":"next","traits":[],"vectors":[]},{"name":"statement","text":"};","lines":[{"file":"site/src/nature/surf.stet","number":22}],"flow":"next","traits":[],"vectors":[]}]},{"name":"surf_Surf_step$4o666na7u","language":"JavaScript","notes":[],"instructions":[{"name":"statement","text":"const surf_Surf_step$4o666na7u = (self, bed, sea, cover) => {","lines":[{"file":"site/src/nature/surf.stet","number":24}],"flow":"next","traits":[],"vectors":[]},{"name":"statement","text":"  patchwork_Patchwork_creep$i7b0q7amz(self.f, bed.e);","lines":[{"file":"site/src/nature/surf.stet","number":25}],"flow":"next","traits":[],"vectors":[]},{"name":"statement","text":"  grid_each_cell$i249l6uuv(cell => {","lines":[{"file":"site/src/nature/surf.stet","number":26}],"flow":"next","traits":[],"vectors":[]},{"name":"statement","text":"    const x = self.c;","lines":[{"file":"site/src/nature/surf.stet","number":26}],"flow":"next","traits":[],"vectors":[]},{"name":"statement","text":"    cell < x.length || $stop($kindIndex, \"site/src/nature/surf.stet:26\");","lines":[{"file":"site/src/nature/surf.stet","number":26}],"flow":"guard","traits":[],"vectors":[]},{"name":"statement","text":"    const x2 = surf_Surf_ceiling$ih2fdeg90(self, cell, sea);","lines":[{"file":"site/src/nature/surf.stet","number":26}],"flow":"next","traits":[],"vectors":[]},{"name":"statement","text":"    x.a[cell] = x2;","lines":[{"file":"site/src/nature/surf.stet","number":26}],"flow":"next","traits":[],"vectors":[]},{"name":"statement","text":"  });","lines":[{"file":"site/src/nature/surf.stet","number":26}],"flow":"next","traits":[],"vectors":[]},{"name":"statement","text":"  grid_each_cell$kv2dd6udt(cell => {","lines":[{"file":"site/src/nature/surf.stet","number":27}],"flow":"next","traits":[],"vectors":[]},{"name":"statement","text":"    const x = sea.d;","lines":[{"file":"site/src/nature/surf.stet","number":28}],"flow":"next","traits":[],"vectors":[]},{"name":"statement","text":"    const x2 = x.a[$ix(cell, x.length, \"site/src/nature/surf.stet:28\")];","lines":[{"file":"site/src/nature/surf.stet","number":28}],"flow":"guard","traits":[],"vectors":[]},{"name":"statement","text":"    if (x2 > -30 && x2 < 60) {","lines":[{"file":"site/src/nature/surf.stet","number":28}],"flow":"next","traits":[],"vectors":[]},{"name":"statement","text":"      surf_pound$3mhvattgl(bed, cell, sea, cover.a[$ix(cell, cover.length, \"site/src/nature/surf.stet:29\")]);","lines":[{"file":"site/src/nature/surf.stet","number":29}],"flow":"guard","traits":[],"vectors":[]},{"name":"statement","text":"      surf_Surf_wash$jo2tbivng(self, bed, cell, sea);","lines":[{"file":"site/src/nature/surf.stet","number":30}],"flow":"next","traits":[],"vectors":[]},{"name":"statement","text":"    }","lines":[{"file":"site/src/nature/surf.stet","number":30}],"flow":"next","traits":[],"vectors":[]},{"name":"statement","text":"  });","lines":[{"file":"site/src/nature/surf.stet","number":30}],"flow":"next","traits":[],"vectors":[]},{"name":"statement","text":"};","lines":[{"file":"site/src/nature/surf.stet","number":30}],"flow":"next","traits":[],"vectors":[]}]},{"name":"surf_Surf_ceiling$ih2fdeg90","language":"JavaScript","notes":[],"instructions":[{"name":"statement","text":"const surf_Surf_ceiling$ih2fdeg90 = (self, cell, sea) => {","lines":[{"file":"site/src/nature/surf.stet","number":37}],"flow":"next","traits":[],"vectors":[]},{"name":"statement","text":"  const x = sea.w.e;","lines":[{"file":"site/src/nature/surf.stet","number":38}],"flow":"next","traits":[],"vectors":[]},{"name":"statement","text":"  const x2 = x.a[$ix(cell, x.length, \"site/src/nature/surf.stet:38\")];","lines":[{"file":"site/src/nature/surf.stet","number":38}],"flow":"guard","traits":[],"vectors":[]},{"name":"statement","text":"  const x3 = Math.fround(Math.fround(x2 - 0.16500000655651093) / -0.07500000298023224);","lines":[{"file":"site/src/nature/surf.stet","number":38}],"flow":"next","traits":[],"vectors":[]},{"name":"statement","text":"  const x4 = x3 > 0 ? x3 : 0;","lines":[{"file":"site/src/nature/surf.stet","number":38}],"flow":"next","traits":[],"vectors":[]},{"name":"statement","text":"  const x5 = x4 > 1 ? 1 : x4;","lines":[{"file":"site/src/nature/surf.stet","number":38}],"flow":"next","traits":[],"vectors":[]},{"name":"statement","text":"  const x6 = Math.fround(Math.fround(x2 - 0.014999999664723873) / 0.044999998062849045);","lines":[{"file":"site/src/nature/surf.stet","number":38}],"flow":"next","traits":[],"vectors":[]},{"name":"statement","text":"  const x7 = x6 > 0 ? x6 : 0;","lines":[{"file":"site/src/nature/surf.stet","number":38}],"flow":"next","traits":[],"vectors":[]},{"name":"statement","text":"  const x8 = x7 > 1 ? 1 : x7;","lines":[{"file":"site/src/nature/surf.stet","number":38}],"flow":"next","traits":[],"vectors":[]},{"name":"statement","text":"  const x9 = self.f;","lines":[{"file":"site/src/nature/surf.stet","number":40}],"flow":"next","traits":[],"vectors":[]},{"name":"statement","text":"  const x10 = Math.fround(Math.fround(patchwork_Patchwork_at$9ow5d3w9y(x9, cell) - 0.27000001072883606) / 0.33000001311302185);","lines":[{"file":"site/src/nature/surf.stet","number":40}],"flow":"next","traits":[],"vectors":[]},{"name":"statement","text":"  const x11 = x10 > 0 ? x10 : 0;","lines":[{"file":"site/src/nature/surf.stet","number":40}],"flow":"next","traits":[],"vectors":[]},{"name":"statement","text":"  const x12 = x11 > 1 ? 1 : x11;","lines":[{"file":"site/src/nature/surf.stet","number":40}],"flow":"next","traits":[],"vectors":[]},{"name":"statement","text":"  const x13 = Math.fround(Math.fround(6.5 * Math.fround(Math.fround(Math.fround(x5 * x5) * Math.fround(3 - Math.fround(2 * x5))) * Math.fround(Math.fround(x8 * x8) * Math.fround(3 - Math.fround(2 * x8))))) * Math.fround(Math.fround(x12 * x12) * Math.fround(3 - Math.fround(2 * x12))));","lines":[{"file":"site/src/nature/surf.stet","number":40}],"flow":"next","traits":[],"vectors":[]},{"name":"statement","text":"  const x14 = Math.fround(Math.fround(x2 - 0.14000000059604645) / 0.1900000125169754);","lines":[{"file":"site/src/nature/surf.stet","number":40}],"flow":"next","traits":[],"vectors":[]},{"name":"statement","text":"  const x15 = x14 > 0 ? x14 : 0;","lines":[{"file":"site/src/nature/surf.stet","number":40}],"flow":"next","traits":[],"vectors":[]},{"name":"statement","text":"  const x16 = x15 > 1 ? 1 : x15;","lines":[{"file":"site/src/nature/surf.stet","number":40}],"flow":"next","traits":[],"vectors":[]},{"name":"statement","text":"  const x17 = sea.e.c;","lines":[{"file":"site/src/nature/surf.stet","number":41}],"flow":"next","traits":[],"vectors":[]},{"name":"statement","text":"  const x18 = Math.fround(Math.fround(x17.a[$ix(cell, x17.length, \"site/src/nature/surf.stet:41\")] - 0.10000000149011612) / 0.4000000059604645);","lines":[{"file":"site/src/nature/surf.stet","number":41}],"flow":"guard","traits":[],"vectors":[]},{"name":"statement","text":"  const x19 = x18 > 0 ? x18 : 0;","lines":[{"file":"site/src/nature/surf.stet","number":41}],"flow":"next","traits":[],"vectors":[]},{"name":"statement","text":"  const x20 = x19 > 1 ? 1 : x19;","lines":[{"file":"site/src/nature/surf.stet","number":41}],"flow":"next","traits":[],"vectors":[]},{"name":"statement","text":"  const x21 = Math.fround(2 + Math.fround(4 * patchwork_Patchwork_at$9ow5d3w9y(x9, cell)));","lines":[{"file":"site/src/nature/surf.stet","number":42}],"flow":"next","traits":[],"vectors":[]},{"name":"statement","text":"  const x22 = Math.fround(Math.fround(x2 - 0.03500000014901161) / -0.030000001192092896);","lines":[{"file":"site/src/nature/surf.stet","number":42}],"flow":"next","traits":[],"vectors":[]},{"name":"statement","text":"  const x23 = x22 > 0 ? x22 : 0;","lines":[{"file":"site/src/nature/surf.stet","number":42}],"flow":"next","traits":[],"vectors":[]},{"name":"statement","text":"  const x24 = x23 > 1 ? 1 : x23;","lines":[{"file":"site/src/nature/surf.stet","number":42}],"flow":"next","traits":[],"vectors":[]},{"name":"statement","text":"  return Math.fround(Math.fround(Math.fround(x13 - Math.fround(Math.fround(25 * Math.fround(Math.fround(x16 * x16) * Math.fround(3 - Math.fround(2 * x16)))) + Math.fround(15 * Math.fround(Math.fround(x20 * x20) * Math.fround(3 - Math.fround(2 * x20)))))) - Math.fround(x21 * Math.fround(Math.fround(x24 * x24) * Math.fround(3 - Math.fround(2 * x24))))) - 2);","lines":[{"file":"site/src/nature/surf.stet","number":43}],"flow":"next","traits":[],"vectors":[]},{"name":"statement","text":"};","lines":[{"file":"site/src/nature/surf.stet","number":43}],"flow":"next","traits":[],"vectors":[]}]},{"name":"surf_pound$3mhvattgl","language":"JavaScript","notes":[],"instructions":[{"name":"statement","text":"const surf_pound$3mhvattgl = (bed, cell, sea, cover) => {","lines":[{"file":"site/src/nature/surf.stet","number":48}],"flow":"next","traits":[],"vectors":[]},{"name":"statement","text":"  let $1;","lines":[{"file":"site/src/nature/surf.stet","number":48}],"flow":"next","traits":[],"vectors":[]},{"name":"statement","text":"  const x = sea.d;","lines":[{"file":"site/src/nature/surf.stet","number":49}],"flow":"next","traits":[],"vectors":[]},{"name":"statement","text":"  const x2 = x.a[$ix(cell, x.length, \"site/src/nature/surf.stet:49\")];","lines":[{"file":"site/src/nature/surf.stet","number":49}],"flow":"guard","traits":[],"vectors":[]},{"name":"statement","text":"  const x3 = bed.c[cell] ?? $noItem(\"site/src/nature/surf.stet:49\");","lines":[{"file":"site/src/nature/surf.stet","number":49}],"flow":"guard","traits":[],"vectors":[]},{"name":"statement","text":"  const x4 = x3.u;","lines":[{"file":"site/src/nature/surf.stet","number":49}],"flow":"next","traits":[],"vectors":[]},{"name":"statement","text":"  const x5 = x3.s;","lines":[{"file":"site/src/nature/surf.stet","number":49}],"flow":"next","traits":[],"vectors":[]},{"name":"statement","text":"  const x6 = sea.w.e;","lines":[{"file":"site/src/nature/surf.stet","number":50}],"flow":"next","traits":[],"vectors":[]},{"name":"statement","text":"  const x7 = Math.fround(x6.a[$ix(cell, x6.length, \"site/src/nature/surf.stet:50\")] * waves_shoaling$520majipy(x2));","lines":[{"file":"site/src/nature/surf.stet","number":50}],"flow":"guard","traits":[],"vectors":[]},{"name":"statement","text":"  const x8 = Math.fround(Math.fround(0.949999988079071 * cover) * Math.fround(0.25 + Math.fround(0.8500000238418579 * waves_shoaling$520majipy(x2))));","lines":[{"file":"site/src/nature/surf.stet","number":51}],"flow":"next","traits":[],"vectors":[]},{"name":"statement","text":"  const x9 = sea.e.c;","lines":[{"file":"site/src/nature/surf.stet","number":52}],"flow":"next","traits":[],"vectors":[]},{"name":"statement","text":"  const x10 = Math.fround(Math.fround(x9.a[$ix(cell, x9.length, \"site/src/nature/surf.stet:52\")] - 0.5) * 1);","lines":[{"file":"site/src/nature/surf.stet","number":52}],"flow":"guard","traits":[],"vectors":[]},{"name":"statement","text":"  const x11 = x10 > 0 ? x10 : 0;","lines":[{"file":"site/src/nature/surf.stet","number":52}],"flow":"next","traits":[],"vectors":[]},{"name":"statement","text":"  const x12 = x11 > 1 ? 1 : x11;","lines":[{"file":"site/src/nature/surf.stet","number":52}],"flow":"next","traits":[],"vectors":[]},{"name":"statement","text":"  const x13 = Math.fround(Math.fround(x2 - 25) / -15);","lines":[{"file":"site/src/nature/surf.stet","number":52}],"flow":"next","traits":[],"vectors":[]},{"name":"statement","text":"  const x14 = x13 > 0 ? x13 : 0;","lines":[{"file":"site/src/nature/surf.stet","number":52}],"flow":"next","traits":[],"vectors":[]},{"name":"statement","text":"  const x15 = x14 > 1 ? 1 : x14;","lines":[{"file":"site/src/nature/surf.stet","number":52}],"flow":"next","traits":[],"vectors":[]},{"name":"statement","text":"  const x16 = Math.fround(1 - Math.fround(grid_meters$6ac8c59xy(typeof x4 == \"number\" && typeof x5 == \"number\" && (($1 = x4 + x5) === ($1 | 0) || $1 <= $MAX) ? $1 : $addX(x4, x5)) / 1.5));","lines":[{"file":"site/src/nature/surf.stet","number":53}],"flow":"next","traits":[],"vectors":[]},{"name":"statement","text":"  const x17 = x16 > 0 ? x16 : 0;","lines":[{"file":"site/src/nature/surf.stet","number":53}],"flow":"next","traits":[],"vectors":[]},{"name":"statement","text":"  seabed_Seabed_shatter$jn08ztoig(bed, cell, grid_millimeters$g1c7kwoam(Math.fround(Math.fround(Math.fround(x8 + Math.fround(Math.fround(0.15000000596046448 * Math.fround(Math.fround(x12 * x12) * Math.fround(3 - Math.fround(2 * x12)))) * Math.fround(Math.fround(x15 * x15) * Math.fround(3 - Math.fround(2 * x15))))) + Math.fround(0.05999999865889549 * x7)) * (x17 > 1 ? 1 : x17))));","lines":[{"file":"site/src/nature/surf.stet","number":54}],"flow":"next","traits":[],"vectors":[]},{"name":"statement","text":"  seabed_Seabed_grind$ix682p7jz(bed, cell, grid_millimeters$g1c7kwoam(Math.fround(grid_meters$6ac8c59xy(bed.c[cell].u) * Math.fround(0.09000000357627869 + Math.fround(0.30000001192092896 * x7)))));","lines":[{"file":"site/src/nature/surf.stet","number":55}],"flow":"next","traits":[],"vectors":[]},{"name":"statement","text":"};","lines":[{"file":"site/src/nature/surf.stet","number":55}],"flow":"next","traits":[],"vectors":[]}]},{"name":"surf_Surf_wash$jo2tbivng","language":"JavaScript","notes":[],"instructions":[{"name":"statement","text":"const surf_Surf_wash$jo2tbivng = (self, bed, cell, sea) => {","lines":[{"file":"site/src/nature/surf.stet","number":59}],"flow":"next","traits":[],"vectors":[]},{"name":"statement","text":"  let $1, $2, $3, $4, $5, $6;","lines":[{"file":"site/src/nature/surf.stet","number":59}],"flow":"next","traits":[],"vectors":[]},{"name":"statement","text":"  const x = -grid_meters$6ac8c59xy(seabed_Seabed_depth$2kaohtk7v(bed, cell));","lines":[{"file":"site/src/nature/surf.stet","number":60}],"flow":"next","traits":[],"vectors":[]},{"name":"statement","text":"  const x2 = self.c;","lines":[{"file":"site/src/nature/surf.stet","number":60}],"flow":"next","traits":[],"vectors":[]},{"name":"statement","text":"  const x3 = Math.fround(x - x2.a[$ix(cell, x2.length, \"site/src/nature/surf.stet:60\")]);","lines":[{"file":"site/src/nature/surf.stet","number":60}],"flow":"guard","traits":[],"vectors":[]},{"name":"statement","text":"  if (!(x3 <= 0)) {","lines":[{"file":"site/src/nature/surf.stet","number":61}],"flow":"next","traits":[],"vectors":[]},{"name":"statement","text":"    const x4 = bed.c[cell];","lines":[{"file":"site/src/nature/surf.stet","number":61}],"flow":"next","traits":[],"vectors":[]},{"name":"statement","text":"    if (($1 = x4.u, $2 = x4.s, typeof $1 == \"number\" && typeof $2 == \"number\" && (($3 = $1 + $2) === ($3 | 0) || $3 <= $MAX) ? $3 : $addX($1, $2)) !== 0) {","lines":[{"file":"site/src/nature/surf.stet","number":61}],"flow":"next","traits":[],"vectors":[]},{"name":"statement","text":"      const x5 = surf_Surf_resting_place$2wa8suna3(self, bed, cell, sea.w.e);","lines":[{"file":"site/src/nature/surf.stet","number":62}],"flow":"next","traits":[],"vectors":[]},{"name":"statement","text":"      if (x5 === null) return;","lines":[{"file":"site/src/nature/surf.stet","number":62}],"flow":"next","traits":[],"vectors":[]},{"name":"statement","text":"      seabed_Seabed_carry$ajltznz4e(bed, 1 /* sand */, cell, x5, grid_millimeters$g1c7kwoam(Math.min(Math.fround(x3 * 0.30000001192092896), 0.800000011920929)));","lines":[{"file":"site/src/nature/surf.stet","number":63}],"flow":"next","traits":[],"vectors":[]},{"name":"statement","text":"      seabed_Seabed_carry$ajltznz4e(bed, 0 /* rubble */, cell, x5, ($4 = grid_millimeters$g1c7kwoam(Math.fround(x3 * 0.10000000149011612)), $5 = ($6 = bed.c[cell].u, typeof $6 == \"number\" ? ($6 === ($6 | 0) ? ($6 / 5) | 0 : Math.trunc($6 / 5)) : $divX($6, 5)), $4 < $5 ? $4 : $5));","lines":[{"file":"site/src/nature/surf.stet","number":64}],"flow":"next","traits":[],"vectors":[]},{"name":"statement","text":"    }","lines":[{"file":"site/src/nature/surf.stet","number":64}],"flow":"next","traits":[],"vectors":[]},{"name":"statement","text":"  }","lines":[{"file":"site/src/nature/surf.stet","number":64}],"flow":"next","traits":[],"vectors":[]},{"name":"statement","text":"};","lines":[{"file":"site/src/nature/surf.stet","number":64}],"flow":"next","traits":[],"vectors":[]}]},{"name":"surf_Surf_resting_place$2wa8suna3","language":"JavaScript","notes":[],"instructions":[{"name":"statement","text":"const surf_Surf_resting_place$2wa8suna3 = (self, bed, from, energy) => {","lines":[{"file":"site/src/nature/surf.stet","number":68}],"flow":"next","traits":[],"vectors":[]},{"name":"statement","text":"  let $1, $2, $3;","lines":[{"file":"site/src/nature/surf.stet","number":68}],"flow":"next","traits":[],"vectors":[]},{"name":"statement","text":"  const length = energy.length;","lines":[{"file":"site/src/nature/surf.stet","number":68}],"flow":"next","traits":[],"vectors":[]},{"name":"statement","text":"  const a = energy.a;","lines":[{"file":"site/src/nature/surf.stet","number":68}],"flow":"next","traits":[],"vectors":[]},{"name":"statement","text":"  const x = Math.imul((($1 = bed.e, typeof $1 == \"number\" && ($2 = $1 * 25600) <= $MAX && ($3 = $2 + from) <= $MAX ? $3 | 0 : $mulAddLow($1, 25600, from, \"site/src/nature/surf.stet:69\")) | 0) + 1, -1640531535);","lines":[{"file":"site/src/nature/surf.stet","number":69}],"flow":"guard","traits":[],"vectors":[]},{"name":"statement","text":"  const x2 = Math.imul(x ^ (x >>> 15), 739982445);","lines":[{"file":"site/src/nature/surf.stet","number":69}],"flow":"next","traits":[],"vectors":[]},{"name":"statement","text":"  const x3 = Math.imul(x2 ^ (x2 >>> 12), 695872825);","lines":[{"file":"site/src/nature/surf.stet","number":69}],"flow":"next","traits":[],"vectors":[]},{"name":"statement","text":"  const x4 = Math.fround(Math.fround(Math.fround(Math.fround((x3 ^ (x3 >>> 15)) >>> 8) * 5.960464477539063e-8) - 0.5) * 1.600000023841858);","lines":[{"file":"site/src/nature/surf.stet","number":69}],"flow":"next","traits":[],"vectors":[]},{"name":"statement","text":"  const x5 = surf_toward_calm$fynxywije(energy, from);","lines":[{"file":"site/src/nature/surf.stet","number":70}],"flow":"next","traits":[],"vectors":[]},{"name":"statement","text":"  const x6 = prelude_F32_cos$mmifiwl02(x4);","lines":[{"file":"site/src/nature/surf.stet","number":70}],"flow":"next","traits":[],"vectors":[]},{"name":"statement","text":"  const x7 = prelude_F32_sin$o4i8wa5gz(x4);","lines":[{"file":"site/src/nature/surf.stet","number":70}],"flow":"next","traits":[],"vectors":[]},{"name":"statement","text":"  const x8 = x5.x;","lines":[{"file":"site/src/nature/surf.stet","number":70}],"flow":"next","traits":[],"vectors":[]},{"name":"statement","text":"  const x9 = x5.y;","lines":[{"file":"site/src/nature/surf.stet","number":70}],"flow":"next","traits":[],"vectors":[]},{"name":"statement","text":"  const x10 = Math.fround(Math.fround(x8 * x6) + Math.fround(-x9 * x7));","lines":[{"file":"site/src/nature/surf.stet","number":70}],"flow":"next","traits":[],"vectors":[]},{"name":"statement","text":"  const x11 = Math.fround(Math.fround(x9 * x6) + Math.fround(x8 * x7));","lines":[{"file":"site/src/nature/surf.stet","number":70}],"flow":"next","traits":[],"vectors":[]},{"name":"statement","text":"  let x12 = 1;","lines":[{"file":"site/src/nature/surf.stet","number":71}],"flow":"next","traits":[],"vectors":[]},{"name":"statement","text":"  L30: {","lines":[{"file":"site/src/nature/surf.stet","number":71}],"flow":"next","traits":[],"vectors":[]},{"name":"statement","text":"    for (;;) {","lines":[{"file":"site/src/nature/surf.stet","number":71}],"flow":"next","traits":[],"vectors":[]},{"name":"statement","text":"      if (x12 > 18) break L30;","lines":[{"file":"site/src/nature/surf.stet","number":71}],"flow":"next","traits":[],"vectors":[]},{"name":"statement","text":"      const x13 = grid_place_of$jqabguyes(from);","lines":[{"file":"site/src/nature/surf.stet","number":72}],"flow":"next","traits":[],"vectors":[]},{"name":"statement","text":"      const x14 = Math.fround(x12);","lines":[{"file":"site/src/nature/surf.stet","number":72}],"flow":"next","traits":[],"vectors":[]},{"name":"statement","text":"      const x15 = grid_cell_at$k8jrf8acu({ x: Math.fround(x13.x + Math.fround(x10 * x14)), y: Math.fround(x13.y + Math.fround(x11 * x14)) });","lines":[{"file":"site/src/nature/surf.stet","number":72}],"flow":"next","traits":[],"vectors":[]},{"name":"statement","text":"      const x16 = -grid_meters$6ac8c59xy(seabed_Seabed_depth$2kaohtk7v(bed, x15));","lines":[{"file":"site/src/nature/surf.stet","number":73}],"flow":"next","traits":[],"vectors":[]},{"name":"statement","text":"      if (x16 > 9 || grid_is_in_the_deep$j340t62xv(x15)) break;","lines":[{"file":"site/src/nature/surf.stet","number":74}],"flow":"next","traits":[],"vectors":[]},{"name":"statement","text":"      if (a[$ix(x15, length, \"site/src/nature/surf.stet:75\")] < 0.1899999976158142) {","lines":[{"file":"site/src/nature/surf.stet","number":75}],"flow":"guard","traits":[],"vectors":[]},{"name":"statement","text":"        const x17 = self.c;","lines":[{"file":"site/src/nature/surf.stet","number":75}],"flow":"next","traits":[],"vectors":[]},{"name":"statement","text":"        if (x16 < Math.fround(x17.a[$ix(x15, x17.length, \"site/src/nature/surf.stet:75\")] - 0.15000000596046448)) return x15;","lines":[{"file":"site/src/nature/surf.stet","number":75}],"flow":"guard","traits":[],"vectors":[]},{"name":"statement","text":"      }","lines":[{"file":"site/src/nature/surf.stet","number":75}],"flow":"next","traits":[],"vectors":[]},{"name":"statement","text":"      if (x12 >= 18) break L30;","lines":[{"file":"site/src/nature/surf.stet","number":71}],"flow":"next","traits":[],"vectors":[]},{"name":"statement","text":"      x12++;","lines":[{"file":"site/src/nature/surf.stet","number":71}],"flow":"next","traits":[],"vectors":[]},{"name":"statement","text":"    }","lines":[{"file":"site/src/nature/surf.stet","number":71}],"flow":"next","traits":[],"vectors":[]},{"name":"statement","text":"    return null;","lines":[{"file":"site/src/nature/surf.stet","number":74}],"flow":"next","traits":[],"vectors":[]},{"name":"statement","text":"  }","lines":[{"file":"site/src/nature/surf.stet","number":74}],"flow":"next","traits":[],"vectors":[]},{"name":"statement","text":"  return null;","lines":[{"file":"site/src/nature/surf.stet","number":78}],"flow":"next","traits":[],"vectors":[]},{"name":"statement","text":"};","lines":[{"file":"site/src/nature/surf.stet","number":78}],"flow":"next","traits":[],"vectors":[]}]},{"name":"surf_toward_calm$fynxywije","language":"JavaScript","notes":[],"instructions":[{"name":"statement","text":"const surf_toward_calm$fynxywije = (energy, cell) => {","lines":[{"file":"site/src/nature/surf.stet","number":81}],"flow":"next","traits":[],"vectors":[]},{"name":"statement","text":"  const x = Math.fround(energy.a[$ix(cell - 1, energy.length, \"site/src/nature/surf.stet:82\")] - energy.a[$ix(cell + 1, energy.length, \"site/src/nature/surf.stet:82\")]);","lines":[{"file":"site/src/nature/surf.stet","number":82}],"flow":"guard","traits":[],"vectors":[]},{"name":"statement","text":"  const x2 = Math.fround(energy.a[$ix(cell - 160, energy.length, \"site/src/nature/surf.stet:82\")] - energy.a[$ix(cell + 160, energy.length, \"site/src/nature/surf.stet:82\")]);","lines":[{"file":"site/src/nature/surf.stet","number":82}],"flow":"guard","traits":[],"vectors":[]},{"name":"statement","text":"  const x3 = Math.fround(1 / Math.fround(Math.sqrt(Math.fround(Math.fround(x * x) + Math.fround(x2 * x2)))));","lines":[{"file":"site/src/nature/surf.stet","number":82}],"flow":"next","traits":[],"vectors":[]},{"name":"statement","text":"  return x3 !== 0 && prelude_F32_is_finite$kijymyk6i(x3) ? { x: Math.fround(x * x3), y: Math.fround(x2 * x3) } : { x: 0, y: 0 };","lines":[{"file":"site/src/nature/surf.stet","number":82}],"flow":"next","traits":[],"vectors":[]},{"name":"statement","text":"};","lines":[{"file":"site/src/nature/surf.stet","number":82}],"flow":"next","traits":[],"vectors":[]}]},{"name":"volcano_floors$i61wz519m","language":"JavaScript","notes":[],"instructions":[{"name":"statement","text":"const volcano_floors$i61wz519m = seed => List_filledBy$dcg7c6t19(25600, cell => $clamp64(Math.fround(volcano_height_at$5xq0olupr(grid_place_of$jqabguyes(cell), seed) * 1000)));","lines":[{"file":"site/src/nature/volcano.stet","number":10}],"flow":"next","traits":[],"vectors":[]}]},{"name":"volcano_height_at$5xq0olupr","language":"JavaScript","notes":[],"instructions":[{"name":"statement","text":"const volcano_height_at$5xq0olupr = (place, seed) => {","lines":[{"file":"site/src/nature/volcano.stet","number":17}],"flow":"next","traits":[],"vectors":[]},{"name":"statement","text":"  const x = Math.imul((seed | 0) + 1, -1640531535);","lines":[{"file":"site/src/nature/volcano.stet","number":17}],"flow":"next","traits":[],"vectors":[]},{"name":"statement","text":"  const x2 = Math.imul(x ^ (x >>> 15), 739982445);","lines":[{"file":"site/src/nature/volcano.stet","number":17}],"flow":"next","traits":[],"vectors":[]},{"name":"statement","text":"  const x3 = Math.imul(x2 ^ (x2 >>> 12), 695872825);","lines":[{"file":"site/src/nature/volcano.stet","number":17}],"flow":"next","traits":[],"vectors":[]},{"name":"statement","text":"  const x4 = Math.imul(((seed + 1) | 0) + 1, -1640531535);","lines":[{"file":"site/src/nature/volcano.stet","number":17}],"flow":"next","traits":[],"vectors":[]},{"name":"statement","text":"  const x5 = Math.imul(x4 ^ (x4 >>> 15), 739982445);","lines":[{"file":"site/src/nature/volcano.stet","number":17}],"flow":"next","traits":[],"vectors":[]},{"name":"statement","text":"  const x6 = Math.imul(x5 ^ (x5 >>> 12), 695872825);","lines":[{"file":"site/src/nature/volcano.stet","number":17}],"flow":"next","traits":[],"vectors":[]},{"name":"statement","text":"  const x7 = place.x;","lines":[{"file":"site/src/nature/volcano.stet","number":17}],"flow":"next","traits":[],"vectors":[]},{"name":"statement","text":"  const x8 = Math.fround(x7 + Math.fround(Math.fround(Math.fround((x3 ^ (x3 >>> 15)) >>> 8) * 5.960464477539063e-8) * 900));","lines":[{"file":"site/src/nature/volcano.stet","number":17}],"flow":"next","traits":[],"vectors":[]},{"name":"statement","text":"  const x9 = place.y;","lines":[{"file":"site/src/nature/volcano.stet","number":17}],"flow":"next","traits":[],"vectors":[]},{"name":"statement","text":"  const x10 = Math.fround(x9 + Math.fround(Math.fround(Math.fround((x6 ^ (x6 >>> 15)) >>> 8) * 5.960464477539063e-8) * 900));","lines":[{"file":"site/src/nature/volcano.stet","number":17}],"flow":"next","traits":[],"vectors":[]},{"name":"statement","text":"  const x11 = Math.fround(x8 / 27);","lines":[{"file":"site/src/nature/volcano.stet","number":17}],"flow":"next","traits":[],"vectors":[]},{"name":"statement","text":"  const x12 = Math.fround(x10 / 27);","lines":[{"file":"site/src/nature/volcano.stet","number":17}],"flow":"next","traits":[],"vectors":[]},{"name":"statement","text":"  const x13 = Math.floor(x11);","lines":[{"file":"site/src/nature/volcano.stet","number":17}],"flow":"next","traits":[],"vectors":[]},{"name":"statement","text":"  const x14 = Math.floor(x12);","lines":[{"file":"site/src/nature/volcano.stet","number":17}],"flow":"next","traits":[],"vectors":[]},{"name":"statement","text":"  const x15 = (((x13 > -16777216 ? (x13 < 16777216 ? x13 | 0 : 16777216) : -16777216) | 0) + Math.imul(x14 > -16777216 ? (x14 < 16777216 ? x14 | 0 : 16777216) : -16777216, 1664525)) | 0;","lines":[{"file":"site/src/nature/volcano.stet","number":17}],"flow":"next","traits":[],"vectors":[]},{"name":"statement","text":"  const x16 = Math.fround(Math.fround(Math.fround(x11 - x13) - 0) * 1);","lines":[{"file":"site/src/nature/volcano.stet","number":17}],"flow":"next","traits":[],"vectors":[]},{"name":"statement","text":"  const x17 = x16 > 0 ? x16 : 0;","lines":[{"file":"site/src/nature/volcano.stet","number":17}],"flow":"next","traits":[],"vectors":[]},{"name":"statement","text":"  const x18 = x17 > 1 ? 1 : x17;","lines":[{"file":"site/src/nature/volcano.stet","number":17}],"flow":"next","traits":[],"vectors":[]},{"name":"statement","text":"  const x19 = Math.fround(Math.fround(x18 * x18) * Math.fround(3 - Math.fround(2 * x18)));","lines":[{"file":"site/src/nature/volcano.stet","number":17}],"flow":"next","traits":[],"vectors":[]},{"name":"statement","text":"  const x20 = Math.fround(Math.fround(Math.fround(x12 - x14) - 0) * 1);","lines":[{"file":"site/src/nature/volcano.stet","number":17}],"flow":"next","traits":[],"vectors":[]},{"name":"statement","text":"  const x21 = x20 > 0 ? x20 : 0;","lines":[{"file":"site/src/nature/volcano.stet","number":17}],"flow":"next","traits":[],"vectors":[]},{"name":"statement","text":"  const x22 = x21 > 1 ? 1 : x21;","lines":[{"file":"site/src/nature/volcano.stet","number":17}],"flow":"next","traits":[],"vectors":[]},{"name":"statement","text":"  const x23 = Math.fround(Math.fround(x22 * x22) * Math.fround(3 - Math.fround(2 * x22)));","lines":[{"file":"site/src/nature/volcano.stet","number":17}],"flow":"next","traits":[],"vectors":[]},{"name":"statement","text":"  const x24 = (x15 + 1) | 0;","lines":[{"file":"site/src/nature/volcano.stet","number":17}],"flow":"next","traits":[],"vectors":[]},{"name":"statement","text":"  const x25 = Math.imul(x24, -1640531535);","lines":[{"file":"site/src/nature/volcano.stet","number":17}],"flow":"next","traits":[],"vectors":[]},{"name":"statement","text":"  const x26 = Math.imul(x25 ^ (x25 >>> 15), 739982445);","lines":[{"file":"site/src/nature/volcano.stet","number":17}],"flow":"next","traits":[],"vectors":[]},{"name":"statement","text":"  const x27 = Math.imul(x26 ^ (x26 >>> 12), 695872825);","lines":[{"file":"site/src/nature/volcano.stet","number":17}],"flow":"next","traits":[],"vectors":[]},{"name":"statement","text":"  const x28 = Math.fround(Math.fround((x27 ^ (x27 >>> 15)) >>> 8) * 5.960464477539063e-8);","lines":[{"file":"site/src/nature/volcano.stet","number":17}],"flow":"next","traits":[],"vectors":[]},{"name":"statement","text":"  const x29 = Math.imul(x24 + 1, -1640531535);","lines":[{"file":"site/src/nature/volcano.stet","number":17}],"flow":"next","traits":[],"vectors":[]},{"name":"statement","text":"  const x30 = Math.imul(x29 ^ (x29 >>> 15), 739982445);","lines":[{"file":"site/src/nature/volcano.stet","number":17}],"flow":"next","traits":[],"vectors":[]},{"name":"statement","text":"  const x31 = Math.imul(x30 ^ (x30 >>> 12), 695872825);","lines":[{"file":"site/src/nature/volcano.stet","number":17}],"flow":"next","traits":[],"vectors":[]},{"name":"statement","text":"  const x32 = Math.fround(x28 + Math.fround(Math.fround(Math.fround(Math.fround((x31 ^ (x31 >>> 15)) >>> 8) * 5.960464477539063e-8) - x28) * x19));","lines":[{"file":"site/src/nature/volcano.stet","number":17}],"flow":"next","traits":[],"vectors":[]},{"name":"statement","text":"  const x33 = (((x15 + 1664525) | 0) + 1) | 0;","lines":[{"file":"site/src/nature/volcano.stet","number":17}],"flow":"next","traits":[],"vectors":[]},{"name":"statement","text":"  const x34 = Math.imul(x33, -1640531535);","lines":[{"file":"site/src/nature/volcano.stet","number":17}],"flow":"next","traits":[],"vectors":[]},{"name":"statement","text":"  const x35 = Math.imul(x34 ^ (x34 >>> 15), 739982445);","lines":[{"file":"site/src/nature/volcano.stet","number":17}],"flow":"next","traits":[],"vectors":[]},{"name":"statement","text":"  const x36 = Math.imul(x35 ^ (x35 >>> 12), 695872825);","lines":[{"file":"site/src/nature/volcano.stet","number":17}],"flow":"next","traits":[],"vectors":[]},{"name":"statement","text":"  const x37 = Math.fround(Math.fround((x36 ^ (x36 >>> 15)) >>> 8) * 5.960464477539063e-8);","lines":[{"file":"site/src/nature/volcano.stet","number":17}],"flow":"next","traits":[],"vectors":[]},{"name":"statement","text":"  const x38 = Math.imul(x33 + 1, -1640531535);","lines":[{"file":"site/src/nature/volcano.stet","number":17}],"flow":"next","traits":[],"vectors":[]},{"name":"statement","text":"  const x39 = Math.imul(x38 ^ (x38 >>> 15), 739982445);","lines":[{"file":"site/src/nature/volcano.stet","number":17}],"flow":"next","traits":[],"vectors":[]},{"name":"statement","text":"  const x40 = Math.imul(x39 ^ (x39 >>> 12), 695872825);","lines":[{"file":"site/src/nature/volcano.stet","number":17}],"flow":"next","traits":[],"vectors":[]},{"name":"statement","text":"  const x41 = Math.fround(Math.fround(x32 + Math.fround(Math.fround(Math.fround(x37 + Math.fround(Math.fround(Math.fround(Math.fround((x40 ^ (x40 >>> 15)) >>> 8) * 5.960464477539063e-8) - x37) * x19)) - x32) * x23)) - 0.5);","lines":[{"file":"site/src/nature/volcano.stet","number":19}],"flow":"next","traits":[],"vectors":[]},{"name":"statement","text":"  const x42 = Math.fround(x11 + 40);","lines":[{"file":"site/src/nature/volcano.stet","number":19}],"flow":"next","traits":[],"vectors":[]},{"name":"statement","text":"  const x43 = Math.fround(x12 + 40);","lines":[{"file":"site/src/nature/volcano.stet","number":19}],"flow":"next","traits":[],"vectors":[]},{"name":"statement","text":"  const x44 = Math.floor(x42);","lines":[{"file":"site/src/nature/volcano.stet","number":19}],"flow":"next","traits":[],"vectors":[]},{"name":"statement","text":"  const x45 = Math.floor(x43);","lines":[{"file":"site/src/nature/volcano.stet","number":19}],"flow":"next","traits":[],"vectors":[]},{"name":"statement","text":"  const x46 = (((x44 > -16777216 ? (x44 < 16777216 ? x44 | 0 : 16777216) : -16777216) | 0) + Math.imul(x45 > -16777216 ? (x45 < 16777216 ? x45 | 0 : 16777216) : -16777216, 1664525)) | 0;","lines":[{"file":"site/src/nature/volcano.stet","number":19}],"flow":"next","traits":[],"vectors":[]},{"name":"statement","text":"  const x47 = Math.fround(Math.fround(Math.fround(x42 - x44) - 0) * 1);","lines":[{"file":"site/src/nature/volcano.stet","number":19}],"flow":"next","traits":[],"vectors":[]},{"name":"statement","text":"  const x48 = x47 > 0 ? x47 : 0;","lines":[{"file":"site/src/nature/volcano.stet","number":19}],"flow":"next","traits":[],"vectors":[]},{"name":"statement","text":"  const x49 = x48 > 1 ? 1 : x48;","lines":[{"file":"site/src/nature/volcano.stet","number":19}],"flow":"next","traits":[],"vectors":[]},{"name":"statement","text":"  const x50 = Math.fround(Math.fround(x49 * x49) * Math.fround(3 - Math.fround(2 * x49)));","lines":[{"file":"site/src/nature/volcano.stet","number":19}],"flow":"next","traits":[],"vectors":[]},{"name":"statement","text":"  const x51 = Math.fround(Math.fround(Math.fround(x43 - x45) - 0) * 1);","lines":[{"file":"site/src/nature/volcano.stet","number":19}],"flow":"next","traits":[],"vectors":[]},{"name":"statement","text":"  const x52 = x51 > 0 ? x51 : 0;","lines":[{"file":"site/src/nature/volcano.stet","number":19}],"flow":"next","traits":[],"vectors":[]},{"name":"statement","text":"  const x53 = x52 > 1 ? 1 : x52;","lines":[{"file":"site/src/nature/volcano.stet","number":19}],"flow":"next","traits":[],"vectors":[]},{"name":"statement","text":"  const x54 = Math.fround(Math.fround(x53 * x53) * Math.fround(3 - Math.fround(2 * x53)));","lines":[{"file":"site/src/nature/volcano.stet","number":19}],"flow":"next","traits":[],"vectors":[]},{"name":"statement","text":"  const x55 = (x46 + 1) | 0;","lines":[{"file":"site/src/nature/volcano.stet","number":19}],"flow":"next","traits":[],"vectors":[]},{"name":"statement","text":"  const x56 = Math.imul(x55, -1640531535);","lines":[{"file":"site/src/nature/volcano.stet","number":19}],"flow":"next","traits":[],"vectors":[]},{"name":"statement","text":"  const x57 = Math.imul(x56 ^ (x56 >>> 15), 739982445);","lines":[{"file":"site/src/nature/volcano.stet","number":19}],"flow":"next","traits":[],"vectors":[]},{"name":"statement","text":"  const x58 = Math.imul(x57 ^ (x57 >>> 12), 695872825);","lines":[{"file":"site/src/nature/volcano.stet","number":19}],"flow":"next","traits":[],"vectors":[]},{"name":"statement","text":"  const x59 = Math.fround(Math.fround((x58 ^ (x58 >>> 15)) >>> 8) * 5.960464477539063e-8);","lines":[{"file":"site/src/nature/volcano.stet","number":19}],"flow":"next","traits":[],"vectors":[]},{"name":"statement","text":"  const x60 = Math.imul(x55 + 1, -1640531535);","lines":[{"file":"site/src/nature/volcano.stet","number":19}],"flow":"next","traits":[],"vectors":[]},{"name":"statement","text":"  const x61 = Math.imul(x60 ^ (x60 >>> 15), 739982445);","lines":[{"file":"site/src/nature/volcano.stet","number":19}],"flow":"next","traits":[],"vectors":[]},{"name":"statement","text":"  const x62 = Math.imul(x61 ^ (x61 >>> 12), 695872825);","lines":[{"file":"site/src/nature/volcano.stet","number":19}],"flow":"next","traits":[],"vectors":[]},{"name":"statement","text":"  const x63 = Math.fround(x59 + Math.fround(Math.fround(Math.fround(Math.fround((x62 ^ (x62 >>> 15)) >>> 8) * 5.960464477539063e-8) - x59) * x50));","lines":[{"file":"site/src/nature/volcano.stet","number":19}],"flow":"next","traits":[],"vectors":[]},{"name":"statement","text":"  const x64 = (((x46 + 1664525) | 0) + 1) | 0;","lines":[{"file":"site/src/nature/volcano.stet","number":19}],"flow":"next","traits":[],"vectors":[]},{"name":"statement","text":"  const x65 = Math.imul(x64, -1640531535);","lines":[{"file":"site/src/nature/volcano.stet","number":19}],"flow":"next","traits":[],"vectors":[]},{"name":"statement","text":"  const x66 = Math.imul(x65 ^ (x65 >>> 15), 739982445);","lines":[{"file":"site/src/nature/volcano.stet","number":19}],"flow":"next","traits":[],"vectors":[]},{"name":"statement","text":"  const x67 = Math.imul(x66 ^ (x66 >>> 12), 695872825);","lines":[{"file":"site/src/nature/volcano.stet","number":19}],"flow":"next","traits":[],"vectors":[]},{"name":"statement","text":"  const x68 = Math.fround(Math.fround((x67 ^ (x67 >>> 15)) >>> 8) * 5.960464477539063e-8);","lines":[{"file":"site/src/nature/volcano.stet","number":19}],"flow":"next","traits":[],"vectors":[]},{"name":"statement","text":"  const x69 = Math.imul(x64 + 1, -1640531535);","lines":[{"file":"site/src/nature/volcano.stet","number":19}],"flow":"next","traits":[],"vectors":[]},{"name":"statement","text":"  const x70 = Math.imul(x69 ^ (x69 >>> 15), 739982445);","lines":[{"file":"site/src/nature/volcano.stet","number":19}],"flow":"next","traits":[],"vectors":[]},{"name":"statement","text":"  const x71 = Math.imul(x70 ^ (x70 >>> 12), 695872825);","lines":[{"file":"site/src/nature/volcano.stet","number":19}],"flow":"next","traits":[],"vectors":[]},{"name":"statement","text":"  const x72 = Math.fround(x41 * 19);","lines":[{"file":"site/src/nature/volcano.stet","number":19}],"flow":"next","traits":[],"vectors":[]},{"name":"statement","text":"  const x73 = Math.fround(Math.fround(Math.fround(x63 + Math.fround(Math.fround(Math.fround(x68 + Math.fround(Math.fround(Math.fround(Math.fround((x71 ^ (x71 >>> 15)) >>> 8) * 5.960464477539063e-8) - x68) * x50)) - x63) * x54)) - 0.5) * 19);","lines":[{"file":"site/src/nature/volcano.stet","number":19}],"flow":"next","traits":[],"vectors":[]},{"name":"statement","text":"  const x74 = Math.fround(x7 - 80);","lines":[{"file":"site/src/nature/volcano.stet","number":19}],"flow":"next","traits":[],"vectors":[]},{"name":"statement","text":"  const x75 = Math.fround(x9 - 80);","lines":[{"file":"site/src/nature/volcano.stet","number":19}],"flow":"next","traits":[],"vectors":[]},{"name":"statement","text":"  const x76 = Math.imul(((seed + 2) | 0) + 1, -1640531535);","lines":[{"file":"site/src/nature/volcano.stet","number":19}],"flow":"next","traits":[],"vectors":[]},{"name":"statement","text":"  const x77 = Math.imul(x76 ^ (x76 >>> 15), 739982445);","lines":[{"file":"site/src/nature/volcano.stet","number":19}],"flow":"next","traits":[],"vectors":[]},{"name":"statement","text":"  const x78 = Math.imul(x77 ^ (x77 >>> 12), 695872825);","lines":[{"file":"site/src/nature/volcano.stet","number":19}],"flow":"next","traits":[],"vectors":[]},{"name":"statement","text":"  const x79 = Math.fround(Math.fround(Math.fround((x78 ^ (x78 >>> 15)) >>> 8) * 5.960464477539063e-8) * 6.2831854820251465);","lines":[{"file":"site/src/nature/volcano.stet","number":21}],"flow":"next","traits":[],"vectors":[]},{"name":"statement","text":"  const x80 = prelude_F32_cos$mmifiwl02(x79);","lines":[{"file":"site/src/nature/volcano.stet","number":21}],"flow":"next","traits":[],"vectors":[]},{"name":"statement","text":"  const x81 = prelude_F32_sin$o4i8wa5gz(x79);","lines":[{"file":"site/src/nature/volcano.stet","number":21}],"flow":"next","traits":[],"vectors":[]},{"name":"statement","text":"  const x82 = Math.fround(Math.fround(Math.fround(Math.fround(x74 * x80) + Math.fround(-x75 * x81)) * 1) + x72);","lines":[{"file":"site/src/nature/volcano.stet","number":21}],"flow":"next","traits":[],"vectors":[]},{"name":"statement","text":"  const x83 = Math.fround(Math.fround(Math.fround(Math.fround(x75 * x80) + Math.fround(x74 * x81)) * 1.1399999856948853) + x73);","lines":[{"file":"site/src/nature/volcano.stet","number":21}],"flow":"next","traits":[],"vectors":[]},{"name":"statement","text":"  const x84 = Math.fround(Math.sqrt(Math.fround(Math.fround(x82 * x82) + Math.fround(x83 * x83))));","lines":[{"file":"site/src/nature/volcano.stet","number":21}],"flow":"next","traits":[],"vectors":[]},{"name":"statement","text":"  const x85 = Math.fround(x84 / 53);","lines":[{"file":"site/src/nature/volcano.stet","number":22}],"flow":"next","traits":[],"vectors":[]},{"name":"statement","text":"  const x86 = Math.fround(1 / x84);","lines":[{"file":"site/src/nature/volcano.stet","number":22}],"flow":"next","traits":[],"vectors":[]},{"name":"statement","text":"  let x87, x88;","lines":[{"file":"site/src/nature/volcano.stet","number":22}],"flow":"next","traits":[],"vectors":[]},{"name":"statement","text":"  if (x86 !== 0 && prelude_F32_is_finite$kijymyk6i(x86)) {","lines":[{"file":"site/src/nature/volcano.stet","number":22}],"flow":"next","traits":[],"vectors":[]},{"name":"statement","text":"    x87 = Math.fround(x82 * x86);","lines":[{"file":"site/src/nature/volcano.stet","number":17}],"flow":"next","traits":[],"vectors":[]},{"name":"statement","text":"    x88 = Math.fround(x83 * x86);","lines":[{"file":"site/src/nature/volcano.stet","number":17}],"flow":"next","traits":[],"vectors":[]},{"name":"statement","text":"  } else {","lines":[{"file":"site/src/nature/volcano.stet","number":17}],"flow":"next","traits":[],"vectors":[]},{"name":"statement","text":"    x87 = 0;","lines":[{"file":"site/src/nature/volcano.stet","number":17}],"flow":"next","traits":[],"vectors":[]},{"name":"statement","text":"    x88 = 0;","lines":[{"file":"site/src/nature/volcano.stet","number":17}],"flow":"next","traits":[],"vectors":[]},{"name":"statement","text":"  }","lines":[{"file":"site/src/nature/volcano.stet","number":17}],"flow":"next","traits":[],"vectors":[]},{"name":"statement","text":"  const x89 = Math.fround(x87 * 3.200000047683716);","lines":[{"file":"site/src/nature/volcano.stet","number":17}],"flow":"next","traits":[],"vectors":[]},{"name":"statement","text":"  const x90 = Math.fround(x88 * 3.200000047683716);","lines":[{"file":"site/src/nature/volcano.stet","number":17}],"flow":"next","traits":[],"vectors":[]},{"name":"statement","text":"  const x91 = Math.fround(x8 / 7);","lines":[{"file":"site/src/nature/volcano.stet","number":17}],"flow":"next","traits":[],"vectors":[]},{"name":"statement","text":"  const x92 = Math.fround(x10 / 7);","lines":[{"file":"site/src/nature/volcano.stet","number":17}],"flow":"next","traits":[],"vectors":[]},{"name":"statement","text":"  const x93 = Math.floor(x91);","lines":[{"file":"site/src/nature/volcano.stet","number":17}],"flow":"next","traits":[],"vectors":[]},{"name":"statement","text":"  const x94 = Math.floor(x92);","lines":[{"file":"site/src/nature/volcano.stet","number":17}],"flow":"next","traits":[],"vectors":[]},{"name":"statement","text":"  const x95 = (((x93 > -16777216 ? (x93 < 16777216 ? x93 | 0 : 16777216) : -16777216) | 0) + Math.imul(x94 > -16777216 ? (x94 < 16777216 ? x94 | 0 : 16777216) : -16777216, 1664525)) | 0;","lines":[{"file":"site/src/nature/volcano.stet","number":17}],"flow":"next","traits":[],"vectors":[]},{"name":"statement","text":"  const x96 = Math.fround(Math.fround(Math.fround(x91 - x93) - 0) * 1);","lines":[{"file":"site/src/nature/volcano.stet","number":17}],"flow":"next","traits":[],"vectors":[]},{"name":"statement","text":"  const x97 = x96 > 0 ? x96 : 0;","lines":[{"file":"site/src/nature/volcano.stet","number":17}],"flow":"next","traits":[],"vectors":[]},{"name":"statement","text":"  const x98 = x97 > 1 ? 1 : x97;","lines":[{"file":"site/src/nature/volcano.stet","number":17}],"flow":"next","traits":[],"vectors":[]},{"name":"statement","text":"  const x99 = Math.fround(Math.fround(x98 * x98) * Math.fround(3 - Math.fround(2 * x98)));","lines":[{"file":"site/src/nature/volcano.stet","number":17}],"flow":"next","traits":[],"vectors":[]},{"name":"statement","text":"  const x100 = Math.fround(Math.fround(Math.fround(x92 - x94) - 0) * 1);","lines":[{"file":"site/src/nature/volcano.stet","number":17}],"flow":"next","traits":[],"vectors":[]},{"name":"statement","text":"  const x101 = x100 > 0 ? x100 : 0;","lines":[{"file":"site/src/nature/volcano.stet","number":17}],"flow":"next","traits":[],"vectors":[]},{"name":"statement","text":"  const x102 = x101 > 1 ? 1 : x101;","lines":[{"file":"site/src/nature/volcano.stet","number":17}],"flow":"next","traits":[],"vectors":[]},{"name":"statement","text":"  const x103 = Math.fround(Math.fround(x102 * x102) * Math.fround(3 - Math.fround(2 * x102)));","lines":[{"file":"site/src/nature/volcano.stet","number":17}],"flow":"next","traits":[],"vectors":[]},{"name":"statement","text":"  const x104 = (x95 + 1) | 0;","lines":[{"file":"site/src/nature/volcano.stet","number":17}],"flow":"next","traits":[],"vectors":[]},{"name":"statement","text":"  const x105 = Math.imul(x104, -1640531535);","lines":[{"file":"site/src/nature/volcano.stet","number":17}],"flow":"next","traits":[],"vectors":[]},{"name":"statement","text":"  const x106 = Math.imul(x105 ^ (x105 >>> 15), 739982445);","lines":[{"file":"site/src/nature/volcano.stet","number":17}],"flow":"next","traits":[],"vectors":[]},{"name":"statement","text":"  const x107 = Math.imul(x106 ^ (x106 >>> 12), 695872825);","lines":[{"file":"site/src/nature/volcano.stet","number":17}],"flow":"next","traits":[],"vectors":[]},{"name":"statement","text":"  const x108 = Math.fround(Math.fround((x107 ^ (x107 >>> 15)) >>> 8) * 5.960464477539063e-8);","lines":[{"file":"site/src/nature/volcano.stet","number":17}],"flow":"next","traits":[],"vectors":[]},{"name":"statement","text":"  const x109 = Math.imul(x104 + 1, -1640531535);","lines":[{"file":"site/src/nature/volcano.stet","number":17}],"flow":"next","traits":[],"vectors":[]},{"name":"statement","text":"  const x110 = Math.imul(x109 ^ (x109 >>> 15), 739982445);","lines":[{"file":"site/src/nature/volcano.stet","number":17}],"flow":"next","traits":[],"vectors":[]},{"name":"statement","text":"  const x111 = Math.imul(x110 ^ (x110 >>> 12), 695872825);","lines":[{"file":"site/src/nature/volcano.stet","number":17}],"flow":"next","traits":[],"vectors":[]},{"name":"statement","text":"  const x112 = Math.fround(x108 + Math.fround(Math.fround(Math.fround(Math.fround((x111 ^ (x111 >>> 15)) >>> 8) * 5.960464477539063e-8) - x108) * x99));","lines":[{"file":"site/src/nature/volcano.stet","number":17}],"flow":"next","traits":[],"vectors":[]},{"name":"statement","text":"  const x113 = (((x95 + 1664525) | 0) + 1) | 0;","lines":[{"file":"site/src/nature/volcano.stet","number":17}],"flow":"next","traits":[],"vectors":[]},{"name":"statement","text":"  const x114 = Math.imul(x113, -1640531535);","lines":[{"file":"site/src/nature/volcano.stet","number":17}],"flow":"next","traits":[],"vectors":[]},{"name":"statement","text":"  const x115 = Math.imul(x114 ^ (x114 >>> 15), 739982445);","lines":[{"file":"site/src/nature/volcano.stet","number":17}],"flow":"next","traits":[],"vectors":[]},{"name":"statement","text":"  const x116 = Math.imul(x115 ^ (x115 >>> 12), 695872825);","lines":[{"file":"site/src/nature/volcano.stet","number":17}],"flow":"next","traits":[],"vectors":[]},{"name":"statement","text":"  const x117 = Math.fround(Math.fround((x116 ^ (x116 >>> 15)) >>> 8) * 5.960464477539063e-8);","lines":[{"file":"site/src/nature/volcano.stet","number":17}],"flow":"next","traits":[],"vectors":[]},{"name":"statement","text":"  const x118 = Math.imul(x113 + 1, -1640531535);","lines":[{"file":"site/src/nature/volcano.stet","number":17}],"flow":"next","traits":[],"vectors":[]},{"name":"statement","text":"  const x119 = Math.imul(x118 ^ (x118 >>> 15), 739982445);","lines":[{"file":"site/src/nature/volcano.stet","number":17}],"flow":"next","traits":[],"vectors":[]},{"name":"statement","text":"  const x120 = Math.imul(x119 ^ (x119 >>> 12), 695872825);","lines":[{"file":"site/src/nature/volcano.stet","number":17}],"flow":"next","traits":[],"vectors":[]},{"name":"statement","text":"  const x121 = Math.fround(Math.fround(x112 + Math.fround(Math.fround(Math.fround(x117 + Math.fround(Math.fround(Math.fround(Math.fround((x120 ^ (x120 >>> 15)) >>> 8) * 5.960464477539063e-8) - x117) * x99)) - x112) * x103)) * 0.5);","lines":[{"file":"site/src/nature/volcano.stet","number":25}],"flow":"next","traits":[],"vectors":[]},{"name":"statement","text":"  const x122 = Math.fround(seed % 50);","lines":[{"file":"site/src/nature/volcano.stet","number":25}],"flow":"next","traits":[],"vectors":[]},{"name":"statement","text":"  const x123 = Math.fround(Math.fround(x89 + x121) + x122);","lines":[{"file":"site/src/nature/volcano.stet","number":25}],"flow":"next","traits":[],"vectors":[]},{"name":"statement","text":"  const x124 = Math.fround(Math.fround(x90 + x121) + x122);","lines":[{"file":"site/src/nature/volcano.stet","number":25}],"flow":"next","traits":[],"vectors":[]},{"name":"statement","text":"  const x125 = Math.floor(x123);","lines":[{"file":"site/src/nature/volcano.stet","number":25}],"flow":"next","traits":[],"vectors":[]},{"name":"statement","text":"  const x126 = Math.floor(x124);","lines":[{"file":"site/src/nature/volcano.stet","number":25}],"flow":"next","traits":[],"vectors":[]},{"name":"statement","text":"  const x127 = (((x125 > -16777216 ? (x125 < 16777216 ? x125 | 0 : 16777216) : -16777216) | 0) + Math.imul(x126 > -16777216 ? (x126 < 16777216 ? x126 | 0 : 16777216) : -16777216, 1664525)) | 0;","lines":[{"file":"site/src/nature/volcano.stet","number":25}],"flow":"next","traits":[],"vectors":[]},{"name":"statement","text":"  const x128 = Math.fround(Math.fround(Math.fround(x123 - x125) - 0) * 1);","lines":[{"file":"site/src/nature/volcano.stet","number":25}],"flow":"next","traits":[],"vectors":[]},{"name":"statement","text":"  const x129 = x128 > 0 ? x128 : 0;","lines":[{"file":"site/src/nature/volcano.stet","number":25}],"flow":"next","traits":[],"vectors":[]},{"name":"statement","text":"  const x130 = x129 > 1 ? 1 : x129;","lines":[{"file":"site/src/nature/volcano.stet","number":25}],"flow":"next","traits":[],"vectors":[]},{"name":"statement","text":"  const x131 = Math.fround(Math.fround(x130 * x130) * Math.fround(3 - Math.fround(2 * x130)));","lines":[{"file":"site/src/nature/volcano.stet","number":25}],"flow":"next","traits":[],"vectors":[]},{"name":"statement","text":"  const x132 = Math.fround(Math.fround(Math.fround(x124 - x126) - 0) * 1);","lines":[{"file":"site/src/nature/volcano.stet","number":25}],"flow":"next","traits":[],"vectors":[]},{"name":"statement","text":"  const x133 = x132 > 0 ? x132 : 0;","lines":[{"file":"site/src/nature/volcano.stet","number":25}],"flow":"next","traits":[],"vectors":[]},{"name":"statement","text":"  const x134 = x133 > 1 ? 1 : x133;","lines":[{"file":"site/src/nature/volcano.stet","number":25}],"flow":"next","traits":[],"vectors":[]},{"name":"statement","text":"  const x135 = Math.fround(Math.fround(x134 * x134) * Math.fround(3 - Math.fround(2 * x134)));","lines":[{"file":"site/src/nature/volcano.stet","number":25}],"flow":"next","traits":[],"vectors":[]},{"name":"statement","text":"  const x136 = (x127 + 1) | 0;","lines":[{"file":"site/src/nature/volcano.stet","number":25}],"flow":"next","traits":[],"vectors":[]},{"name":"statement","text":"  const x137 = Math.imul(x136, -1640531535);","lines":[{"file":"site/src/nature/volcano.stet","number":25}],"flow":"next","traits":[],"vectors":[]},{"name":"statement","text":"  const x138 = Math.imul(x137 ^ (x137 >>> 15), 739982445);","lines":[{"file":"site/src/nature/volcano.stet","number":25}],"flow":"next","traits":[],"vectors":[]},{"name":"statement","text":"  const x139 = Math.imul(x138 ^ (x138 >>> 12), 695872825);","lines":[{"file":"site/src/nature/volcano.stet","number":25}],"flow":"next","traits":[],"vectors":[]},{"name":"statement","text":"  const x140 = Math.fround(Math.fround((x139 ^ (x139 >>> 15)) >>> 8) * 5.960464477539063e-8);","lines":[{"file":"site/src/nature/volcano.stet","number":25}],"flow":"next","traits":[],"vectors":[]},{"name":"statement","text":"  const x141 = Math.imul(x136 + 1, -1640531535);","lines":[{"file":"site/src/nature/volcano.stet","number":25}],"flow":"next","traits":[],"vectors":[]},{"name":"statement","text":"  const x142 = Math.imul(x141 ^ (x141 >>> 15), 739982445);","lines":[{"file":"site/src/nature/volcano.stet","number":25}],"flow":"next","traits":[],"vectors":[]},{"name":"statement","text":"  const x143 = Math.imul(x142 ^ (x142 >>> 12), 695872825);","lines":[{"file":"site/src/nature/volcano.stet","number":25}],"flow":"next","traits":[],"vectors":[]},{"name":"statement","text":"  const x144 = Math.fround(x140 + Math.fround(Math.fround(Math.fround(Math.fround((x143 ^ (x143 >>> 15)) >>> 8) * 5.960464477539063e-8) - x140) * x131));","lines":[{"file":"site/src/nature/volcano.stet","number":25}],"flow":"next","traits":[],"vectors":[]},{"name":"statement","text":"  const x145 = (((x127 + 1664525) | 0) + 1) | 0;","lines":[{"file":"site/src/nature/volcano.stet","number":25}],"flow":"next","traits":[],"vectors":[]},{"name":"statement","text":"  const x146 = Math.imul(x145, -1640531535);","lines":[{"file":"site/src/nature/volcano.stet","number":25}],"flow":"next","traits":[],"vectors":[]},{"name":"statement","text":"  const x147 = Math.imul(x146 ^ (x146 >>> 15), 739982445);","lines":[{"file":"site/src/nature/volcano.stet","number":25}],"flow":"next","traits":[],"vectors":[]},{"name":"statement","text":"  const x148 = Math.imul(x147 ^ (x147 >>> 12), 695872825);","lines":[{"file":"site/src/nature/volcano.stet","number":25}],"flow":"next","traits":[],"vectors":[]},{"name":"statement","text":"  const x149 = Math.fround(Math.fround((x148 ^ (x148 >>> 15)) >>> 8) * 5.960464477539063e-8);","lines":[{"file":"site/src/nature/volcano.stet","number":25}],"flow":"next","traits":[],"vectors":[]},{"name":"statement","text":"  const x150 = Math.imul(x145 + 1, -1640531535);","lines":[{"file":"site/src/nature/volcano.stet","number":25}],"flow":"next","traits":[],"vectors":[]},{"name":"statement","text":"  const x151 = Math.imul(x150 ^ (x150 >>> 15), 739982445);","lines":[{"file":"site/src/nature/volcano.stet","number":25}],"flow":"next","traits":[],"vectors":[]},{"name":"statement","text":"  const x152 = Math.imul(x151 ^ (x151 >>> 12), 695872825);","lines":[{"file":"site/src/nature/volcano.stet","number":25}],"flow":"next","traits":[],"vectors":[]},{"name":"statement","text":"  const x153 = Math.fround(1 - Math.abs(Math.fround(Math.fround(Math.fround(x144 + Math.fround(Math.fround(Math.fround(x149 + Math.fround(Math.fround(Math.fround(Math.fround((x152 ^ (x152 >>> 15)) >>> 8) * 5.960464477539063e-8) - x149) * x131)) - x144) * x135)) * 2) - 1)));","lines":[{"file":"site/src/nature/volcano.stet","number":27}],"flow":"next","traits":[],"vectors":[]},{"name":"statement","text":"  const x154 = Math.fround(Math.fround(x85 - 0) / 0.30000001192092896);","lines":[{"file":"site/src/nature/volcano.stet","number":27}],"flow":"next","traits":[],"vectors":[]},{"name":"statement","text":"  const x155 = x154 > 0 ? x154 : 0;","lines":[{"file":"site/src/nature/volcano.stet","number":27}],"flow":"next","traits":[],"vectors":[]},{"name":"statement","text":"  const x156 = x155 > 1 ? 1 : x155;","lines":[{"file":"site/src/nature/volcano.stet","number":27}],"flow":"next","traits":[],"vectors":[]},{"name":"statement","text":"  const x157 = Math.fround(Math.fround(x85 - 1.2999999523162842) / -0.9999999403953552);","lines":[{"file":"site/src/nature/volcano.stet","number":27}],"flow":"next","traits":[],"vectors":[]},{"name":"statement","text":"  const x158 = x157 > 0 ? x157 : 0;","lines":[{"file":"site/src/nature/volcano.stet","number":27}],"flow":"next","traits":[],"vectors":[]},{"name":"statement","text":"  const x159 = x158 > 1 ? 1 : x158;","lines":[{"file":"site/src/nature/volcano.stet","number":27}],"flow":"next","traits":[],"vectors":[]},{"name":"statement","text":"  const x160 = Math.fround(x85 / 0.07500000298023224);","lines":[{"file":"site/src/nature/volcano.stet","number":28}],"flow":"next","traits":[],"vectors":[]},{"name":"statement","text":"  const x161 = Math.fround(x160 * x160);","lines":[{"file":"site/src/nature/volcano.stet","number":28}],"flow":"next","traits":[],"vectors":[]},{"name":"statement","text":"  const x162 = prelude_F32_exp$50tf18mv7(-Math.fround(x161 * x161));","lines":[{"file":"site/src/nature/volcano.stet","number":28}],"flow":"next","traits":[],"vectors":[]},{"name":"statement","text":"  const x163 = Math.fround(Math.fround(volcano_flank$9b2x9oama(x85) - Math.fround(Math.fround(Math.fround(Math.fround(x153 * x153) * Math.fround(Math.fround(x156 * x156) * Math.fround(3 - Math.fround(2 * x156)))) * Math.fround(Math.fround(x159 * x159) * Math.fround(3 - Math.fround(2 * x159)))) * 50)) - Math.fround(x162 * 85));","lines":[{"file":"site/src/nature/volcano.stet","number":29}],"flow":"next","traits":[],"vectors":[]},{"name":"statement","text":"  const x164 = Math.fround(x8 / 5);","lines":[{"file":"site/src/nature/volcano.stet","number":29}],"flow":"next","traits":[],"vectors":[]},{"name":"statement","text":"  const x165 = Math.fround(x10 / 5);","lines":[{"file":"site/src/nature/volcano.stet","number":29}],"flow":"next","traits":[],"vectors":[]},{"name":"statement","text":"  const x166 = Math.floor(x164);","lines":[{"file":"site/src/nature/volcano.stet","number":29}],"flow":"next","traits":[],"vectors":[]},{"name":"statement","text":"  const x167 = Math.floor(x165);","lines":[{"file":"site/src/nature/volcano.stet","number":29}],"flow":"next","traits":[],"vectors":[]},{"name":"statement","text":"  const x168 = (((x166 > -16777216 ? (x166 < 16777216 ? x166 | 0 : 16777216) : -16777216) | 0) + Math.imul(x167 > -16777216 ? (x167 < 16777216 ? x167 | 0 : 16777216) : -16777216, 1664525)) | 0;","lines":[{"file":"site/src/nature/volcano.stet","number":29}],"flow":"next","traits":[],"vectors":[]},{"name":"statement","text":"  const x169 = Math.fround(Math.fround(Math.fround(x164 - x166) - 0) * 1);","lines":[{"file":"site/src/nature/volcano.stet","number":29}],"flow":"next","traits":[],"vectors":[]},{"name":"statement","text":"  const x170 = x169 > 0 ? x169 : 0;","lines":[{"file":"site/src/nature/volcano.stet","number":29}],"flow":"next","traits":[],"vectors":[]},{"name":"statement","text":"  const x171 = x170 > 1 ? 1 : x170;","lines":[{"file":"site/src/nature/volcano.stet","number":29}],"flow":"next","traits":[],"vectors":[]},{"name":"statement","text":"  const x172 = Math.fround(Math.fround(x171 * x171) * Math.fround(3 - Math.fround(2 * x171)));","lines":[{"file":"site/src/nature/volcano.stet","number":29}],"flow":"next","traits":[],"vectors":[]},{"name":"statement","text":"  const x173 = Math.fround(Math.fround(Math.fround(x165 - x167) - 0) * 1);","lines":[{"file":"site/src/nature/volcano.stet","number":29}],"flow":"next","traits":[],"vectors":[]},{"name":"statement","text":"  const x174 = x173 > 0 ? x173 : 0;","lines":[{"file":"site/src/nature/volcano.stet","number":29}],"flow":"next","traits":[],"vectors":[]},{"name":"statement","text":"  const x175 = x174 > 1 ? 1 : x174;","lines":[{"file":"site/src/nature/volcano.stet","number":29}],"flow":"next","traits":[],"vectors":[]},{"name":"statement","text":"  const x176 = Math.fround(Math.fround(x175 * x175) * Math.fround(3 - Math.fround(2 * x175)));","lines":[{"file":"site/src/nature/volcano.stet","number":29}],"flow":"next","traits":[],"vectors":[]},{"name":"statement","text":"  const x177 = (x168 + 1) | 0;","lines":[{"file":"site/src/nature/volcano.stet","number":29}],"flow":"next","traits":[],"vectors":[]},{"name":"statement","text":"  const x178 = Math.imul(x177, -1640531535);","lines":[{"file":"site/src/nature/volcano.stet","number":29}],"flow":"next","traits":[],"vectors":[]},{"name":"statement","text":"  const x179 = Math.imul(x178 ^ (x178 >>> 15), 739982445);","lines":[{"file":"site/src/nature/volcano.stet","number":29}],"flow":"next","traits":[],"vectors":[]},{"name":"statement","text":"  const x180 = Math.imul(x179 ^ (x179 >>> 12), 695872825);","lines":[{"file":"site/src/nature/volcano.stet","number":29}],"flow":"next","traits":[],"vectors":[]},{"name":"statement","text":"  const x181 = Math.fround(Math.fround((x180 ^ (x180 >>> 15)) >>> 8) * 5.960464477539063e-8);","lines":[{"file":"site/src/nature/volcano.stet","number":29}],"flow":"next","traits":[],"vectors":[]},{"name":"statement","text":"  const x182 = Math.imul(x177 + 1, -1640531535);","lines":[{"file":"site/src/nature/volcano.stet","number":29}],"flow":"next","traits":[],"vectors":[]},{"name":"statement","text":"  const x183 = Math.imul(x182 ^ (x182 >>> 15), 739982445);","lines":[{"file":"site/src/nature/volcano.stet","number":29}],"flow":"next","traits":[],"vectors":[]},{"name":"statement","text":"  const x184 = Math.imul(x183 ^ (x183 >>> 12), 695872825);","lines":[{"file":"site/src/nature/volcano.stet","number":29}],"flow":"next","traits":[],"vectors":[]},{"name":"statement","text":"  const x185 = Math.fround(x181 + Math.fround(Math.fround(Math.fround(Math.fround((x184 ^ (x184 >>> 15)) >>> 8) * 5.960464477539063e-8) - x181) * x172));","lines":[{"file":"site/src/nature/volcano.stet","number":29}],"flow":"next","traits":[],"vectors":[]},{"name":"statement","text":"  const x186 = (((x168 + 1664525) | 0) + 1) | 0;","lines":[{"file":"site/src/nature/volcano.stet","number":29}],"flow":"next","traits":[],"vectors":[]},{"name":"statement","text":"  const x187 = Math.imul(x186, -1640531535);","lines":[{"file":"site/src/nature/volcano.stet","number":29}],"flow":"next","traits":[],"vectors":[]},{"name":"statement","text":"  const x188 = Math.imul(x187 ^ (x187 >>> 15), 739982445);","lines":[{"file":"site/src/nature/volcano.stet","number":29}],"flow":"next","traits":[],"vectors":[]},{"name":"statement","text":"  const x189 = Math.imul(x188 ^ (x188 >>> 12), 695872825);","lines":[{"file":"site/src/nature/volcano.stet","number":29}],"flow":"next","traits":[],"vectors":[]},{"name":"statement","text":"  const x190 = Math.fround(Math.fround((x189 ^ (x189 >>> 15)) >>> 8) * 5.960464477539063e-8);","lines":[{"file":"site/src/nature/volcano.stet","number":29}],"flow":"next","traits":[],"vectors":[]},{"name":"statement","text":"  const x191 = Math.imul(x186 + 1, -1640531535);","lines":[{"file":"site/src/nature/volcano.stet","number":29}],"flow":"next","traits":[],"vectors":[]},{"name":"statement","text":"  const x192 = Math.imul(x191 ^ (x191 >>> 15), 739982445);","lines":[{"file":"site/src/nature/volcano.stet","number":29}],"flow":"next","traits":[],"vectors":[]},{"name":"statement","text":"  const x193 = Math.imul(x192 ^ (x192 >>> 12), 695872825);","lines":[{"file":"site/src/nature/volcano.stet","number":29}],"flow":"next","traits":[],"vectors":[]},{"name":"statement","text":"  return Math.fround(x163 + Math.fround(Math.fround(Math.fround(x185 + Math.fround(Math.fround(Math.fround(x190 + Math.fround(Math.fround(Math.fround(Math.fround((x193 ^ (x193 >>> 15)) >>> 8) * 5.960464477539063e-8) - x190) * x172)) - x185) * x176)) - 0.5) * 10));","lines":[{"file":"site/src/nature/volcano.stet","number":29}],"flow":"next","traits":[],"vectors":[]},{"name":"statement","text":"};","lines":[{"file":"site/src/nature/volcano.stet","number":29}],"flow":"next","traits":[],"vectors":[]}]},{"name":"volcano_flank$9b2x9oama","language":"JavaScript","notes":[],"instructions":[{"name":"statement","text":"const volcano_flank$9b2x9oama = out => {","lines":[{"file":"site/src/nature/volcano.stet","number":33}],"flow":"next","traits":[],"vectors":[]},{"name":"statement","text":"  if (out < 1) {","lines":[{"file":"site/src/nature/volcano.stet","number":34}],"flow":"next","traits":[],"vectors":[]},{"name":"statement","text":"    const x = Math.fround(1 - out);","lines":[{"file":"site/src/nature/volcano.stet","number":35}],"flow":"next","traits":[],"vectors":[]},{"name":"statement","text":"    return Math.fround(300 * Math.fround(Math.fround(0.3499999940395355 * x) + Math.fround(0.6499999761581421 * prelude_F32_pow$hwcpujhof(x, 2.200000047683716))));","lines":[{"file":"site/src/nature/volcano.stet","number":35}],"flow":"next","traits":[],"vectors":[]},{"name":"statement","text":"  }","lines":[{"file":"site/src/nature/volcano.stet","number":35}],"flow":"next","traits":[],"vectors":[]},{"name":"statement","text":"  const x2 = Math.fround(out - 1);","lines":[{"file":"site/src/nature/volcano.stet","number":38}],"flow":"next","traits":[],"vectors":[]},{"name":"statement","text":"  return Math.fround(Math.fround(-110 * x2) - Math.fround(Math.fround(Math.fround(3400 * x2) * x2) / Math.fround(1 + Math.fround(x2 * 1.5))));","lines":[{"file":"site/src/nature/volcano.stet","number":39}],"flow":"next","traits":[],"vectors":[]},{"name":"statement","text":"};","lines":[{"file":"site/src/nature/volcano.stet","number":39}],"flow":"next","traits":[],"vectors":[]}]},{"name":"waves_Swell_heading$c5b5expnv","language":"JavaScript","notes":[],"instructions":[{"name":"statement","text":"const waves_Swell_heading$c5b5expnv = self => {","lines":[{"file":"site/src/nature/waves.stet","number":10}],"flow":"next","traits":[],"vectors":[]},{"name":"statement","text":"  const x = Math.fround(Math.fround(Math.fround(self.f + 90) * 6.2831854820251465) / 360);","lines":[{"file":"site/src/nature/waves.stet","number":10}],"flow":"next","traits":[],"vectors":[]},{"name":"statement","text":"  return { x: prelude_F32_cos$mmifiwl02(x), y: prelude_F32_sin$o4i8wa5gz(x) };","lines":[{"file":"site/src/nature/waves.stet","number":10}],"flow":"next","traits":[],"vectors":[]},{"name":"statement","text":"};","lines":[{"file":"site/src/nature/waves.stet","number":10}],"flow":"next","traits":[],"vectors":[]}]},{"name":"waves_Waves_new$96gmn5nwi","language":"JavaScript","notes":[],"instructions":[{"name":"statement","text":"const waves_Waves_new$96gmn5nwi = (swell, depths) => {","lines":[{"file":"site/src/nature/waves.stet","number":23}],"flow":"next","traits":[],"vectors":[]},{"name":"statement","text":"  const x = { r: prelude_List_filled$fftjf3930(6, grid_empty_field$o21cvwq65()), e: grid_empty_field$o21cvwq65(), u: 0 };","lines":[{"file":"site/src/nature/waves.stet","number":24}],"flow":"next","traits":[],"vectors":[]},{"name":"statement","text":"  for (let x2 = 0; x2 < 6; x2++) waves_Waves_step$des2oybk0(x, swell, depths);","lines":[{"file":"site/src/nature/waves.stet","number":25}],"flow":"next","traits":[],"vectors":[]},{"name":"statement","text":"  return x;","lines":[{"file":"site/src/nature/waves.stet","number":26}],"flow":"next","traits":[],"vectors":[]},{"name":"statement","text":"};","lines":[{"file":"site/src/nature/waves.stet","number":26}],"flow":"next","traits":[],"vectors":[]}]},{"name":"waves_Waves_step$des2oybk0","language":"JavaScript","notes":[],"instructions":[{"name":"statement","text":"const waves_Waves_step$des2oybk0 = (self, swell, depths) => {","lines":[{"file":"site/src/nature/waves.stet","number":30}],"flow":"next","traits":[],"vectors":[]},{"name":"statement","text":"  const x = waves_Swell_heading$c5b5expnv(swell);","lines":[{"file":"site/src/nature/waves.stet","number":31}],"flow":"next","traits":[],"vectors":[]},{"name":"statement","text":"  const x2 = self.u;","lines":[{"file":"site/src/nature/waves.stet","number":31}],"flow":"next","traits":[],"vectors":[]},{"name":"statement","text":"  const x3 = Math.fround(Math.fround($f32(x2) * 6.2831854820251465) / 6);","lines":[{"file":"site/src/nature/waves.stet","number":31}],"flow":"next","traits":[],"vectors":[]},{"name":"statement","text":"  const x4 = prelude_F32_cos$mmifiwl02(x3);","lines":[{"file":"site/src/nature/waves.stet","number":31}],"flow":"next","traits":[],"vectors":[]},{"name":"statement","text":"  const x5 = prelude_F32_sin$o4i8wa5gz(x3);","lines":[{"file":"site/src/nature/waves.stet","number":31}],"flow":"next","traits":[],"vectors":[]},{"name":"statement","text":"  const x6 = x.x;","lines":[{"file":"site/src/nature/waves.stet","number":31}],"flow":"next","traits":[],"vectors":[]},{"name":"statement","text":"  const x7 = x.y;","lines":[{"file":"site/src/nature/waves.stet","number":31}],"flow":"next","traits":[],"vectors":[]},{"name":"statement","text":"  const x8 = { x: Math.fround(Math.fround(x6 * x4) + Math.fround(-x7 * x5)), y: Math.fround(Math.fround(x7 * x4) + Math.fround(x6 * x5)) };","lines":[{"file":"site/src/nature/waves.stet","number":31}],"flow":"next","traits":[],"vectors":[]},{"name":"statement","text":"  const x9 = self.r;","lines":[{"file":"site/src/nature/waves.stet","number":32}],"flow":"next","traits":[],"vectors":[]},{"name":"statement","text":"  const x10 = x9.length;","lines":[{"file":"site/src/nature/waves.stet","number":32}],"flow":"next","traits":[],"vectors":[]},{"name":"statement","text":"  waves_roll_across$28r2a13bp(x9[x2] ?? $noItem(\"site/src/nature/waves.stet:32\"), x8, Math.fround(swell.s * shares$jtcf8hucu[$ix(x2, 6, \"site/src/nature/waves.stet:32\")]), depths);","lines":[{"file":"site/src/nature/waves.stet","number":32}],"flow":"guard","traits":[],"vectors":[]},{"name":"statement","text":"  self.u = (x2 + 1) % 6;","lines":[{"file":"site/src/nature/waves.stet","number":33}],"flow":"next","traits":[],"vectors":[]},{"name":"statement","text":"  $fillPart(self.e, 0);","lines":[{"file":"site/src/nature/waves.stet","number":35}],"flow":"next","traits":[],"vectors":[]},{"name":"statement","text":"  for (let x11 = 0; x11 < x10; x11++) {","lines":[{"file":"site/src/nature/waves.stet","number":36}],"flow":"next","traits":[],"vectors":[]},{"name":"statement","text":"    const x12 = x9[x11];","lines":[{"file":"site/src/nature/waves.stet","number":36}],"flow":"next","traits":[],"vectors":[]},{"name":"statement","text":"    const x13 = self.e;","lines":[{"file":"site/src/nature/waves.stet","number":36}],"flow":"next","traits":[],"vectors":[]},{"name":"statement","text":"    for (let x14 = 0; x14 < 25600; x14++) {","lines":[{"file":"site/src/nature/waves.stet","number":37}],"flow":"next","traits":[],"vectors":[]},{"name":"statement","text":"      const x15 = Math.fround(x13.a[$ix(x14, x13.length, \"site/src/nature/waves.stet:37\")] + x12.a[$ix(x14, x12.length, \"site/src/nature/waves.stet:37\")]);","lines":[{"file":"site/src/nature/waves.stet","number":37}],"flow":"guard","traits":[],"vectors":[]},{"name":"statement","text":"      x13.a[x14] = x15;","lines":[{"file":"site/src/nature/waves.stet","number":37}],"flow":"next","traits":[],"vectors":[]},{"name":"statement","text":"    }","lines":[{"file":"site/src/nature/waves.stet","number":37}],"flow":"next","traits":[],"vectors":[]},{"name":"statement","text":"  }","lines":[{"file":"site/src/nature/waves.stet","number":37}],"flow":"next","traits":[],"vectors":[]},{"name":"statement","text":"};","lines":[{"file":"site/src/nature/waves.stet","number":37}],"flow":"next","traits":[],"vectors":[]}]},{"name":"waves_roll_across$28r2a13bp","language":"JavaScript","notes":[],"instructions":[{"name":"statement","text":"const waves_roll_across$28r2a13bp = (arriving, heading, offshore, depths) => {","lines":[{"file":"site/src/nature/waves.stet","number":43}],"flow":"next","traits":[],"vectors":[]},{"name":"statement","text":"  const length = depths.length;","lines":[{"file":"site/src/nature/waves.stet","number":43}],"flow":"next","traits":[],"vectors":[]},{"name":"statement","text":"  const a = depths.a;","lines":[{"file":"site/src/nature/waves.stet","number":43}],"flow":"next","traits":[],"vectors":[]},{"name":"statement","text":"  const x = heading.x;","lines":[{"file":"site/src/nature/waves.stet","number":44}],"flow":"next","traits":[],"vectors":[]},{"name":"statement","text":"  const x2 = x > 0;","lines":[{"file":"site/src/nature/waves.stet","number":44}],"flow":"next","traits":[],"vectors":[]},{"name":"statement","text":"  const x3 = heading.y;","lines":[{"file":"site/src/nature/waves.stet","number":44}],"flow":"next","traits":[],"vectors":[]},{"name":"statement","text":"  const x4 = x3 > 0;","lines":[{"file":"site/src/nature/waves.stet","number":44}],"flow":"next","traits":[],"vectors":[]},{"name":"statement","text":"  const x5 = x2 ? -1 : 1;","lines":[{"file":"site/src/nature/waves.stet","number":44}],"flow":"next","traits":[],"vectors":[]},{"name":"statement","text":"  const x6 = x4 ? -160 : 160;","lines":[{"file":"site/src/nature/waves.stet","number":48}],"flow":"next","traits":[],"vectors":[]},{"name":"statement","text":"  const x7 = Math.abs(x);","lines":[{"file":"site/src/nature/waves.stet","number":48}],"flow":"next","traits":[],"vectors":[]},{"name":"statement","text":"  const x8 = Math.fround(x7 / Math.fround(x7 + Math.abs(x3)));","lines":[{"file":"site/src/nature/waves.stet","number":46}],"flow":"next","traits":[],"vectors":[]},{"name":"statement","text":"  const x9 = grid_empty_field$o21cvwq65();","lines":[{"file":"site/src/nature/waves.stet","number":47}],"flow":"next","traits":[],"vectors":[]},{"name":"statement","text":"  for (let x10 = 0; x10 < 160; x10++) {","lines":[{"file":"site/src/nature/waves.stet","number":48}],"flow":"next","traits":[],"vectors":[]},{"name":"statement","text":"    for (let x11 = 0; x11 < 160; x11++) {","lines":[{"file":"site/src/nature/waves.stet","number":49}],"flow":"next","traits":[],"vectors":[]},{"name":"statement","text":"      const x12 = (x4 ? x10 : 159 - x10) * 160 + (x2 ? x11 : 159 - x11);","lines":[{"file":"site/src/nature/waves.stet","number":50}],"flow":"next","traits":[],"vectors":[]},{"name":"statement","text":"      x12 < arriving.length || $stop($kindIndex, \"site/src/nature/waves.stet:52\");","lines":[{"file":"site/src/nature/waves.stet","number":52}],"flow":"guard","traits":[],"vectors":[]},{"name":"statement","text":"      const x13 = x10 === 0 ? offshore : x11 === 0 ? offshore : Math.fround(Math.fround(x9.a[$ix(x12 + x5, x9.length, \"site/src/nature/waves.stet:55\")] * x8) + Math.fround(x9.a[$ix(x12 + x6, x9.length, \"site/src/nature/waves.stet:55\")] * Math.fround(1 - x8)));","lines":[{"file":"site/src/nature/waves.stet","number":52}],"flow":"guard","traits":[],"vectors":[]},{"name":"statement","text":"      arriving.a[x12] = x13;","lines":[{"file":"site/src/nature/waves.stet","number":52}],"flow":"next","traits":[],"vectors":[]},{"name":"statement","text":"      x12 < x9.length || $stop($kindIndex, \"site/src/nature/waves.stet:58\");","lines":[{"file":"site/src/nature/waves.stet","number":58}],"flow":"guard","traits":[],"vectors":[]},{"name":"statement","text":"      const x14 = Math.fround(x13 * waves_share_passing$clgll3u61(a[$ix(x12, length, \"site/src/nature/waves.stet:58\")]));","lines":[{"file":"site/src/nature/waves.stet","number":58}],"flow":"guard","traits":[],"vectors":[]},{"name":"statement","text":"      x9.a[x12] = x14;","lines":[{"file":"site/src/nature/waves.stet","number":58}],"flow":"next","traits":[],"vectors":[]},{"name":"statement","text":"    }","lines":[{"file":"site/src/nature/waves.stet","number":58}],"flow":"next","traits":[],"vectors":[]},{"name":"statement","text":"  }","lines":[{"file":"site/src/nature/waves.stet","number":58}],"flow":"next","traits":[],"vectors":[]},{"name":"statement","text":"};","lines":[{"file":"site/src/nature/waves.stet","number":58}],"flow":"next","traits":[],"vectors":[]}]},{"name":"waves_share_passing$clgll3u61","language":"JavaScript","notes":[],"instructions":[{"name":"statement","text":"const waves_share_passing$clgll3u61 = depth => {","lines":[{"file":"site/src/nature/waves.stet","number":65}],"flow":"next","traits":[],"vectors":[]},{"name":"statement","text":"  if (depth > 90) return 1;","lines":[{"file":"site/src/nature/waves.stet","number":66}],"flow":"next","traits":[],"vectors":[]},{"name":"statement","text":"  const x = Math.fround(1 - Math.fround(0.14000000059604645 * waves_shoaling$520majipy(depth)));","lines":[{"file":"site/src/nature/waves.stet","number":67}],"flow":"next","traits":[],"vectors":[]},{"name":"statement","text":"  const x2 = Math.fround(Math.fround(depth - 90) / -50);","lines":[{"file":"site/src/nature/waves.stet","number":67}],"flow":"next","traits":[],"vectors":[]},{"name":"statement","text":"  const x3 = x2 > 0 ? x2 : 0;","lines":[{"file":"site/src/nature/waves.stet","number":67}],"flow":"next","traits":[],"vectors":[]},{"name":"statement","text":"  const x4 = x3 > 1 ? 1 : x3;","lines":[{"file":"site/src/nature/waves.stet","number":67}],"flow":"next","traits":[],"vectors":[]},{"name":"statement","text":"  const x5 = Math.fround(Math.fround(depth - -12) / 7);","lines":[{"file":"site/src/nature/waves.stet","number":67}],"flow":"next","traits":[],"vectors":[]},{"name":"statement","text":"  const x6 = x5 > 0 ? x5 : 0;","lines":[{"file":"site/src/nature/waves.stet","number":67}],"flow":"next","traits":[],"vectors":[]},{"name":"statement","text":"  const x7 = x6 > 1 ? 1 : x6;","lines":[{"file":"site/src/nature/waves.stet","number":67}],"flow":"next","traits":[],"vectors":[]},{"name":"statement","text":"  return Math.fround(Math.fround(x - Math.fround(0.05000000074505806 * Math.fround(Math.fround(x4 * x4) * Math.fround(3 - Math.fround(2 * x4))))) * Math.fround(Math.fround(x7 * x7) * Math.fround(3 - Math.fround(2 * x7))));","lines":[{"file":"site/src/nature/waves.stet","number":67}],"flow":"next","traits":[],"vectors":[]},{"name":"statement","text":"};","lines":[{"file":"site/src/nature/waves.stet","number":67}],"flow":"next","traits":[],"vectors":[]}]},{"name":"waves_shoaling$520majipy","language":"JavaScript","notes":[],"instructions":[{"name":"statement","text":"const waves_shoaling$520majipy = depth => depth <= 0 ? 1 : Math.fround(25 / Math.fround(25 + Math.fround(depth * depth)));","lines":[{"file":"site/src/nature/waves.stet","number":71}],"flow":"next","traits":[],"vectors":[]}]},{"name":"stage_has_gpu$3qfb4iggm","language":"JavaScript","notes":[],"instructions":[{"name":"statement","text":"const stage_has_gpu$3qfb4iggm = () => null;","lines":[{"file":"site/src/page/stage.stet","number":14}],"flow":"next","traits":[],"vectors":[]}]},{"name":"stage_show_map_on$jyaxeqb4i","language":"JavaScript","notes":[],"instructions":[{"name":"statement","text":"const stage_show_map_on$jyaxeqb4i = canvas => $$state__vars$write(stage__starts$3nu6dpg0u$2, canvas);","lines":[{"file":"site/src/page/stage.stet","number":17}],"flow":"next","traits":[],"vectors":[]}]},{"name":"stage_find_gpu$9ubtd74vp","language":"JavaScript","notes":[],"instructions":[{"name":"statement","text":"const stage_find_gpu$9ubtd74vp = () => $$routines__routines$task(stage__starts$3nu6dpg0u, 3, false, false, unused => [[undefined, undefined], [undefined, undefined]], function* (unused, unused2) {","lines":[{"file":"site/src/page/stage.stet","number":20}],"flow":"next","traits":[],"vectors":[]},{"name":"statement","text":"  for (;;) {","lines":[{"file":"site/src/page/stage.stet","number":22}],"flow":"next","traits":[],"vectors":[]},{"name":"statement","text":"    $$routines__routines$endIfStopped();","lines":[{"file":"site/src/page/stage.stet","number":22}],"flow":"next","traits":[],"vectors":[]},{"name":"statement","text":"    const x = yield* gpu_start_in_page$4h3rqdpcm();","lines":[{"file":"site/src/page/stage.stet","number":22}],"flow":"next","traits":[],"vectors":[]},{"name":"statement","text":"    $$state__vars$write(stage__starts$3nu6dpg0u$1, x);","lines":[{"file":"site/src/page/stage.stet","number":22}],"flow":"next","traits":[],"vectors":[]},{"name":"statement","text":"    const x2 = stage__starts$3nu6dpg0u$1();","lines":[{"file":"site/src/page/stage.stet","number":23}],"flow":"next","traits":[],"vectors":[]},{"name":"statement","text":"    if (x2 !== null && x2) {","lines":[{"file":"site/src/page/stage.stet","number":23}],"flow":"next","traits":[],"vectors":[]},{"name":"statement","text":"      $$routines__routines$endIfStopped();","lines":[{"file":"site/src/page/stage.stet","number":24}],"flow":"next","traits":[],"vectors":[]},{"name":"statement","text":"      yield* gpu_lost_in_page$jho5mu436();","lines":[{"file":"site/src/page/stage.stet","number":24}],"flow":"next","traits":[],"vectors":[]},{"name":"statement","text":"      $$state__vars$write(stage__starts$3nu6dpg0u$1, null);","lines":[{"file":"site/src/page/stage.stet","number":25}],"flow":"next","traits":[],"vectors":[]},{"name":"statement","text":"    }","lines":[{"file":"site/src/page/stage.stet","number":25}],"flow":"next","traits":[],"vectors":[]},{"name":"statement","text":"    $$routines__routines$endIfStopped();","lines":[{"file":"site/src/page/stage.stet","number":28}],"flow":"next","traits":[],"vectors":[]},{"name":"statement","text":"    yield ($$routines__routines$endIfStopped(), $$routines__routines$sleep(2000000));","lines":[{"file":"site/src/page/stage.stet","number":28}],"flow":"next","traits":[],"vectors":[]},{"name":"statement","text":"  }","lines":[{"file":"site/src/page/stage.stet","number":28}],"flow":"next","traits":[],"vectors":[]},{"name":"statement","text":"}, ($old, $new) => true);","lines":[{"file":"site/src/page/stage.stet","number":28}],"flow":"next","traits":[],"vectors":[]}]},{"name":"stage_play$5q90xf50s","language":"JavaScript","notes":[],"instructions":[{"name":"statement","text":"const stage_play$5q90xf50s = () => $$routines__routines$task(stage__starts$3nu6dpg0u, 4, false, false, unused => [[undefined, undefined], [undefined, undefined]], function* (unused, unused2) {","lines":[{"file":"site/src/page/stage.stet","number":32}],"flow":"next","traits":[],"vectors":[]},{"name":"statement","text":"  const x = world_World_new$mdhweyxo0(1);","lines":[{"file":"site/src/page/stage.stet","number":33}],"flow":"next","traits":[],"vectors":[]},{"name":"statement","text":"  let x2 = null;","lines":[{"file":"site/src/page/stage.stet","number":33}],"flow":"next","traits":[],"vectors":[]},{"name":"statement","text":"  $$routines__routines$endIfStopped();","lines":[{"file":"site/src/page/stage.stet","number":34}],"flow":"next","traits":[],"vectors":[]},{"name":"statement","text":"  let x3 = yield ($$routines__routines$endIfStopped(), $$routines__routines$nextFrame());","lines":[{"file":"site/src/page/stage.stet","number":34}],"flow":"next","traits":[],"vectors":[]},{"name":"statement","text":"  let x4 = 0;","lines":[{"file":"site/src/page/stage.stet","number":35}],"flow":"next","traits":[],"vectors":[]},{"name":"statement","text":"  let x5 = 0;","lines":[{"file":"site/src/page/stage.stet","number":35}],"flow":"next","traits":[],"vectors":[]},{"name":"statement","text":"  for (;;) {","lines":[{"file":"site/src/page/stage.stet","number":36}],"flow":"next","traits":[],"vectors":[]},{"name":"statement","text":"    $$routines__routines$endIfStopped();","lines":[{"file":"site/src/page/stage.stet","number":36}],"flow":"next","traits":[],"vectors":[]},{"name":"statement","text":"    const x6 = yield ($$routines__routines$endIfStopped(), $$routines__routines$nextFrame());","lines":[{"file":"site/src/page/stage.stet","number":36}],"flow":"next","traits":[],"vectors":[]},{"name":"statement","text":"    const x7 = Math.min(x6 - x3, 250) / 1000;","lines":[{"file":"site/src/page/stage.stet","number":37}],"flow":"next","traits":[],"vectors":[]},{"name":"statement","text":"    x5 += x7;","lines":[{"file":"site/src/page/stage.stet","number":39}],"flow":"next","traits":[],"vectors":[]},{"name":"statement","text":"    const x8 = stage__starts$3nu6dpg0u$1();","lines":[{"file":"site/src/page/stage.stet","number":42}],"flow":"next","traits":[],"vectors":[]},{"name":"statement","text":"    if (x8 === null || !x8) {","lines":[{"file":"site/src/page/stage.stet","number":42}],"flow":"next","traits":[],"vectors":[]},{"name":"statement","text":"      buffers$SurveyOpt$1a84g1pz4(x2, $$gpu__gpu_values$release);","lines":[{"file":"site/src/page/stage.stet","number":43}],"flow":"next","traits":[],"vectors":[]},{"name":"statement","text":"      x2 = null;","lines":[{"file":"site/src/page/stage.stet","number":32}],"flow":"next","traits":[],"vectors":[]},{"name":"statement","text":"      x3 = x6;","lines":[{"file":"site/src/page/stage.stet","number":32}],"flow":"next","traits":[],"vectors":[]},{"name":"statement","text":"    } else {","lines":[{"file":"site/src/page/stage.stet","number":32}],"flow":"next","traits":[],"vectors":[]},{"name":"statement","text":"      x4 += Math.min(x7 * 25, 4);","lines":[{"file":"site/src/page/stage.stet","number":47}],"flow":"next","traits":[],"vectors":[]},{"name":"statement","text":"      for (; x4 >= 1; x4 -= 1) world_World_step$3mbgmiwts(x);","lines":[{"file":"site/src/page/stage.stet","number":48}],"flow":"next","traits":[],"vectors":[]},{"name":"statement","text":"      if (x2 === null) {","lines":[{"file":"site/src/page/stage.stet","number":53}],"flow":"next","traits":[],"vectors":[]},{"name":"statement","text":"        const x9 = survey_Survey_new$m17kmfnzv(x);","lines":[{"file":"site/src/page/stage.stet","number":53}],"flow":"next","traits":[],"vectors":[]},{"name":"statement","text":"        buffers$SurveyOpt$1a84g1pz4(x2, $$gpu__gpu_values$release);","lines":[{"file":"site/src/page/stage.stet","number":53}],"flow":"next","traits":[],"vectors":[]},{"name":"statement","text":"        x2 = x9;","lines":[{"file":"site/src/page/stage.stet","number":32}],"flow":"next","traits":[],"vectors":[]},{"name":"statement","text":"      }","lines":[{"file":"site/src/page/stage.stet","number":32}],"flow":"next","traits":[],"vectors":[]},{"name":"statement","text":"      if (x2 === null) {","lines":[{"file":"site/src/page/stage.stet","number":54}],"flow":"next","traits":[],"vectors":[]},{"name":"statement","text":"        x3 = x6;","lines":[{"file":"site/src/page/stage.stet","number":32}],"flow":"next","traits":[],"vectors":[]},{"name":"statement","text":"      } else {","lines":[{"file":"site/src/page/stage.stet","number":32}],"flow":"next","traits":[],"vectors":[]},{"name":"statement","text":"        const x10 = stage__starts$3nu6dpg0u$2();","lines":[{"file":"site/src/page/stage.stet","number":54}],"flow":"next","traits":[],"vectors":[]},{"name":"statement","text":"        if (x10 !== null) {","lines":[{"file":"site/src/page/stage.stet","number":54}],"flow":"next","traits":[],"vectors":[]},{"name":"statement","text":"          survey_Survey_follow$hi14oj767(x2, x, Math.fround(1 - prelude_F32_exp$50tf18mv7(Math.fround(Math.fround(x7) * -9))));","lines":[{"file":"site/src/page/stage.stet","number":55}],"flow":"next","traits":[],"vectors":[]},{"name":"statement","text":"          map_draw$n30cg3wly(x10, survey_Survey_maps$ou22tentj(x2), x.w, Math.fround(x5));","lines":[{"file":"site/src/page/stage.stet","number":56}],"flow":"next","traits":[],"vectors":[]},{"name":"statement","text":"          x3 = x6;","lines":[{"file":"site/src/page/stage.stet","number":32}],"flow":"next","traits":[],"vectors":[]},{"name":"statement","text":"        } else {","lines":[{"file":"site/src/page/stage.stet","number":32}],"flow":"next","traits":[],"vectors":[]},{"name":"statement","text":"          x3 = x6;","lines":[{"file":"site/src/page/stage.stet","number":32}],"flow":"next","traits":[],"vectors":[]},{"name":"statement","text":"        }","lines":[{"file":"site/src/page/stage.stet","number":32}],"flow":"next","traits":[],"vectors":[]},{"name":"statement","text":"      }","lines":[{"file":"site/src/page/stage.stet","number":32}],"flow":"next","traits":[],"vectors":[]},{"name":"statement","text":"    }","lines":[{"file":"site/src/page/stage.stet","number":32}],"flow":"next","traits":[],"vectors":[]},{"name":"statement","text":"  }","lines":[{"file":"site/src/page/stage.stet","number":32}],"flow":"next","traits":[],"vectors":[]},{"name":"statement","text":"}, ($old, $new) => true);","lines":[{"file":"site/src/page/stage.stet","number":32}],"flow":"next","traits":[],"vectors":[]}]},{"name":"crests_Crests_new$lxw3mobff","language":"JavaScript","notes":[],"instructions":[{"name":"statement","text":"const crests_Crests_new$lxw3mobff = () => {","lines":[{"file":"site/src/picture/crests.stet","number":11}],"flow":"next","traits":[],"vectors":[]},{"name":"statement","text":"  const x = graphics_Grid_filled$6qfuf5fga(160, 160, 0);","lines":[{"file":"site/src/picture/crests.stet","number":12}],"flow":"next","traits":[],"vectors":[]},{"name":"statement","text":"  return { l: copy$Grid$lgjexzyu1(x), s: x };","lines":[{"file":"site/src/picture/crests.stet","number":13}],"flow":"next","traits":["copies"],"vectors":[]},{"name":"statement","text":"};","lines":[{"file":"site/src/picture/crests.stet","number":13}],"flow":"next","traits":[],"vectors":[]}]},{"name":"crests_Crests_bend$a5f30ivzi","language":"JavaScript","notes":[],"instructions":[{"name":"statement","text":"const crests_Crests_bend$a5f30ivzi = (self, heading, depths, rounds) => {","lines":[{"file":"site/src/picture/crests.stet","number":17}],"flow":"next","traits":[],"vectors":[]},{"name":"statement","text":"  for (let x = 0; x < rounds; x++) {","lines":[{"file":"site/src/picture/crests.stet","number":18}],"flow":"next","traits":[],"vectors":[]},{"name":"statement","text":"    Grid_update$lgjexzyu1(self.s, self.l, heading.x, heading.y, depths);","lines":[{"file":"site/src/picture/crests.stet","number":19}],"flow":"next","traits":[],"vectors":[]},{"name":"statement","text":"    const x2 = self.l;","lines":[{"file":"site/src/picture/crests.stet","number":30}],"flow":"next","traits":[],"vectors":[]},{"name":"statement","text":"    self.l = self.s;","lines":[{"file":"site/src/picture/crests.stet","number":30}],"flow":"next","traits":[],"vectors":[]},{"name":"statement","text":"    self.s = x2;","lines":[{"file":"site/src/picture/crests.stet","number":30}],"flow":"next","traits":[],"vectors":[]},{"name":"statement","text":"  }","lines":[{"file":"site/src/picture/crests.stet","number":30}],"flow":"next","traits":[],"vectors":[]},{"name":"statement","text":"};","lines":[{"file":"site/src/picture/crests.stet","number":30}],"flow":"next","traits":[],"vectors":[]}]},{"name":"gpu_field_GpuField_new$eynun0d64","language":"JavaScript","notes":[],"instructions":[{"name":"statement","text":"const gpu_field_GpuField_new$eynun0d64 = field => ({ v: gpu_Buffer_of_in_page$c06pcs7rl(field) });","lines":[{"file":"site/src/picture/gpu_field.stet","number":7}],"flow":"next","traits":[],"vectors":[]}]},{"name":"layer_Layer_new$cxtep8ed3","language":"JavaScript","notes":[],"instructions":[{"name":"statement","text":"const layer_Layer_new$cxtep8ed3 = () => ({ v: graphics_Grid_filled$ijtxus75n(160, 160, transparent$8jwj0l4m4), e: graphics_create_writable_texture$llc1587nv(160, 160, 4 /* rgba16_float */, createWritableTexture_sampler_default$8jwj0l4m4) });","lines":[{"file":"site/src/picture/layer.stet","number":8}],"flow":"next","traits":[],"vectors":[]}]},{"name":"layer_Layer_follow$55nm6dhe6","language":"JavaScript","notes":[],"instructions":[{"name":"statement","text":"const layer_Layer_follow$55nm6dhe6 = (self, share, sand, rubble, basalt, coral) => {","lines":[{"file":"site/src/picture/layer.stet","number":16}],"flow":"next","traits":[],"vectors":[]},{"name":"statement","text":"  Grid_update$8jwj0l4m4(self.v, sand, rubble, basalt, coral, share);","lines":[{"file":"site/src/picture/layer.stet","number":17}],"flow":"next","traits":[],"vectors":[]},{"name":"statement","text":"  Texture_fill$8jwj0l4m4(self.e, self.v);","lines":[{"file":"site/src/picture/layer.stet","number":19}],"flow":"next","traits":[],"vectors":[]},{"name":"statement","text":"};","lines":[{"file":"site/src/picture/layer.stet","number":19}],"flow":"next","traits":[],"vectors":[]}]},{"name":"layer_Layer_follow$5f3bumqff","language":"JavaScript","notes":[],"instructions":[{"name":"statement","text":"const layer_Layer_follow$5f3bumqff = (self, share, plants, streams) => {","lines":[{"file":"site/src/picture/layer.stet","number":16}],"flow":"next","traits":[],"vectors":[]},{"name":"statement","text":"  Grid_update2$8jwj0l4m4(self.v, plants, streams, share);","lines":[{"file":"site/src/picture/layer.stet","number":17}],"flow":"next","traits":[],"vectors":[]},{"name":"statement","text":"  Texture_fill$8jwj0l4m4(self.e, self.v);","lines":[{"file":"site/src/picture/layer.stet","number":19}],"flow":"next","traits":[],"vectors":[]},{"name":"statement","text":"};","lines":[{"file":"site/src/picture/layer.stet","number":19}],"flow":"next","traits":[],"vectors":[]}]},{"name":"layer_Layer_follow$6vcy0qly4","language":"JavaScript","notes":[],"instructions":[{"name":"statement","text":"const layer_Layer_follow$6vcy0qly4 = (self, share, energy, lags, murk, scour) => {","lines":[{"file":"site/src/picture/layer.stet","number":16}],"flow":"next","traits":[],"vectors":[]},{"name":"statement","text":"  Grid_update3$8jwj0l4m4(self.v, energy, lags, murk, scour, share);","lines":[{"file":"site/src/picture/layer.stet","number":17}],"flow":"next","traits":[],"vectors":[]},{"name":"statement","text":"  Texture_fill$8jwj0l4m4(self.e, self.v);","lines":[{"file":"site/src/picture/layer.stet","number":19}],"flow":"next","traits":[],"vectors":[]},{"name":"statement","text":"};","lines":[{"file":"site/src/picture/layer.stet","number":19}],"flow":"next","traits":[],"vectors":[]}]},{"name":"layer_Layer_follow$fukhkhx4f","language":"JavaScript","notes":[],"instructions":[{"name":"statement","text":"const layer_Layer_follow$fukhkhx4f = (self, share, depths) => {","lines":[{"file":"site/src/picture/layer.stet","number":16}],"flow":"next","traits":[],"vectors":[]},{"name":"statement","text":"  Grid_update4$8jwj0l4m4(self.v, depths, share);","lines":[{"file":"site/src/picture/layer.stet","number":17}],"flow":"next","traits":[],"vectors":[]},{"name":"statement","text":"  Texture_fill$8jwj0l4m4(self.e, self.v);","lines":[{"file":"site/src/picture/layer.stet","number":19}],"flow":"next","traits":[],"vectors":[]},{"name":"statement","text":"};","lines":[{"file":"site/src/picture/layer.stet","number":19}],"flow":"next","traits":[],"vectors":[]}]},{"name":"map_draw$n30cg3wly","language":"JavaScript","notes":[],"instructions":[{"name":"statement","text":"const map_draw$n30cg3wly = (canvas, maps, swell, time) => {","lines":[{"file":"site/src/picture/map.stet","number":15}],"flow":"next","traits":[],"vectors":[]},{"name":"statement","text":"  graphics_resize_to_display$ehctdd70h(canvas, 2500000);","lines":[{"file":"site/src/picture/map.stet","number":16}],"flow":"next","traits":[],"vectors":[]},{"name":"statement","text":"  const x = graphics_Frame_new$57f2dozav(canvas);","lines":[{"file":"site/src/picture/map.stet","number":17}],"flow":"next","traits":[],"vectors":[]},{"name":"statement","text":"  const x2 = x.width;","lines":[{"file":"site/src/picture/map.stet","number":18}],"flow":"next","traits":[],"vectors":[]},{"name":"statement","text":"  const x3 = Math.fround(x2);","lines":[{"file":"site/src/picture/map.stet","number":18}],"flow":"next","traits":[],"vectors":[]},{"name":"statement","text":"  const x4 = x.height;","lines":[{"file":"site/src/picture/map.stet","number":18}],"flow":"next","traits":[],"vectors":[]},{"name":"statement","text":"  const x5 = Math.fround(140 / Math.fround(Math.min(x2, x4)));","lines":[{"file":"site/src/picture/map.stet","number":18}],"flow":"next","traits":[],"vectors":[]},{"name":"statement","text":"  const x6 = Math.fround(x3 * x5);","lines":[{"file":"site/src/picture/map.stet","number":18}],"flow":"next","traits":[],"vectors":[]},{"name":"statement","text":"  const x7 = { x: x6, y: Math.fround(Math.fround(x4) * x5) };","lines":[{"file":"site/src/picture/map.stet","number":18}],"flow":"next","traits":[],"vectors":[]},{"name":"statement","text":"  const x8 = { i: time, h: waves_Swell_heading$c5b5expnv(swell), s: swell.s, p: Math.fround(x6 / x3) };","lines":[{"file":"site/src/picture/map.stet","number":20}],"flow":"next","traits":[],"vectors":[]},{"name":"statement","text":"  Frame_renderToScreen$5i7g2n1r6(x, ocean$5i7g2n1r6, pass => {","lines":[{"file":"site/src/picture/map.stet","number":27}],"flow":"next","traits":[],"vectors":[]},{"name":"statement","text":"    pass.camera = { topLeft: { x: Math.fround(80 - Math.fround(x7.x * 0.5)), y: Math.fround(80 - Math.fround(x7.y * 0.5)) }, size: x7 };","lines":[{"file":"site/src/picture/map.stet","number":28}],"flow":"next","traits":[],"vectors":[]},{"name":"statement","text":"    RenderPass_fill$5i7g2n1r6(pass, maps, x8);","lines":[{"file":"site/src/picture/map.stet","number":29}],"flow":"next","traits":[],"vectors":[]},{"name":"statement","text":"  });","lines":[{"file":"site/src/picture/map.stet","number":29}],"flow":"next","traits":[],"vectors":[]},{"name":"statement","text":"};","lines":[{"file":"site/src/picture/map.stet","number":29}],"flow":"next","traits":[],"vectors":[]}]},{"name":"survey_Survey_new$m17kmfnzv","language":"JavaScript","notes":[],"instructions":[{"name":"statement","text":"const survey_Survey_new$m17kmfnzv = world => {","lines":[{"file":"site/src/picture/survey.stet","number":35}],"flow":"next","traits":[],"vectors":[]},{"name":"statement","text":"  const x = { r: layer_Layer_new$cxtep8ed3(), w: layer_Layer_new$cxtep8ed3(), f: layer_Layer_new$cxtep8ed3(), l: layer_Layer_new$cxtep8ed3(), c: crests_Crests_new$lxw3mobff() };","lines":[{"file":"site/src/picture/survey.stet","number":36}],"flow":"next","traits":[],"vectors":[]},{"name":"statement","text":"  const x2 = waves_Swell_heading$c5b5expnv(world.w);","lines":[{"file":"site/src/picture/survey.stet","number":44}],"flow":"next","traits":[],"vectors":[]},{"name":"statement","text":"  const x3 = gpu_field_GpuField_new$eynun0d64(world.e.d);","lines":[{"file":"site/src/picture/survey.stet","number":44}],"flow":"next","traits":[],"vectors":[]},{"name":"statement","text":"  crests_Crests_bend$a5f30ivzi(x.c, x2, x3, 160);","lines":[{"file":"site/src/picture/survey.stet","number":44}],"flow":"next","traits":[],"vectors":[]},{"name":"statement","text":"  survey_Survey_follow$hi14oj767(x, world, 1);","lines":[{"file":"site/src/picture/survey.stet","number":45}],"flow":"next","traits":[],"vectors":[]},{"name":"statement","text":"  return x;","lines":[{"file":"site/src/picture/survey.stet","number":46}],"flow":"next","traits":[],"vectors":[]},{"name":"statement","text":"};","lines":[{"file":"site/src/picture/survey.stet","number":46}],"flow":"next","traits":[],"vectors":[]}]},{"name":"survey_Survey_follow$hi14oj767","language":"JavaScript","notes":[],"instructions":[{"name":"statement","text":"const survey_Survey_follow$hi14oj767 = (self, world, share) => {","lines":[{"file":"site/src/picture/survey.stet","number":50}],"flow":"next","traits":[],"vectors":[]},{"name":"statement","text":"  const x = world.e;","lines":[{"file":"site/src/picture/survey.stet","number":51}],"flow":"next","traits":[],"vectors":[]},{"name":"statement","text":"  let x2 = gpu_field_GpuField_new$eynun0d64(x.d);","lines":[{"file":"site/src/picture/survey.stet","number":51}],"flow":"next","traits":[],"vectors":[]},{"name":"statement","text":"  const x3 = waves_Swell_heading$c5b5expnv(world.w);","lines":[{"file":"site/src/picture/survey.stet","number":52}],"flow":"next","traits":[],"vectors":[]},{"name":"statement","text":"  crests_Crests_bend$a5f30ivzi(self.c, x3, x2, 2);","lines":[{"file":"site/src/picture/survey.stet","number":52}],"flow":"next","traits":[],"vectors":[]},{"name":"statement","text":"  layer_Layer_follow$fukhkhx4f(self.r, share, x2);","lines":[{"file":"site/src/picture/survey.stet","number":53}],"flow":"next","traits":[],"vectors":[]},{"name":"statement","text":"  x2 = gpu_field_GpuField_new$eynun0d64(x.w.e);","lines":[{"file":"site/src/picture/survey.stet","number":60}],"flow":"next","traits":[],"vectors":[]},{"name":"statement","text":"  const x4 = x.e;","lines":[{"file":"site/src/picture/survey.stet","number":60}],"flow":"next","traits":[],"vectors":[]},{"name":"statement","text":"  let x5 = gpu_field_GpuField_new$eynun0d64(x4.m);","lines":[{"file":"site/src/picture/survey.stet","number":60}],"flow":"next","traits":[],"vectors":[]},{"name":"statement","text":"  let x6 = gpu_field_GpuField_new$eynun0d64(x4.c);","lines":[{"file":"site/src/picture/survey.stet","number":60}],"flow":"next","traits":[],"vectors":[]},{"name":"statement","text":"  layer_Layer_follow$6vcy0qly4(self.w, share, x2, self.c.l, x5, x6);","lines":[{"file":"site/src/picture/survey.stet","number":62}],"flow":"next","traits":[],"vectors":[]},{"name":"statement","text":"  x6 = survey_surface_of$9f22odu1a(world.s);","lines":[{"file":"site/src/picture/survey.stet","number":67}],"flow":"next","traits":[],"vectors":[]},{"name":"statement","text":"  x5 = x6[0];","lines":[{"file":"site/src/picture/survey.stet","number":67}],"flow":"next","traits":[],"vectors":[]},{"name":"statement","text":"  x2 = x6[1];","lines":[{"file":"site/src/picture/survey.stet","number":67}],"flow":"next","traits":[],"vectors":[]},{"name":"statement","text":"  x6 = x6[2];","lines":[{"file":"site/src/picture/survey.stet","number":67}],"flow":"next","traits":[],"vectors":[]},{"name":"statement","text":"  let x7 = gpu_field_GpuField_new$eynun0d64(world.c.c);","lines":[{"file":"site/src/picture/survey.stet","number":68}],"flow":"next","traits":[],"vectors":[]},{"name":"statement","text":"  layer_Layer_follow$55nm6dhe6(self.f, share, x5, x2, x6, x7);","lines":[{"file":"site/src/picture/survey.stet","number":69}],"flow":"next","traits":[],"vectors":[]},{"name":"statement","text":"  const x8 = world.l;","lines":[{"file":"site/src/picture/survey.stet","number":74}],"flow":"next","traits":[],"vectors":[]},{"name":"statement","text":"  x7 = gpu_field_GpuField_new$eynun0d64(x8.p);","lines":[{"file":"site/src/picture/survey.stet","number":74}],"flow":"next","traits":[],"vectors":[]},{"name":"statement","text":"  x6 = gpu_field_GpuField_new$eynun0d64(x8.s);","lines":[{"file":"site/src/picture/survey.stet","number":74}],"flow":"next","traits":[],"vectors":[]},{"name":"statement","text":"  layer_Layer_follow$5f3bumqff(self.l, share, x7, x6);","lines":[{"file":"site/src/picture/survey.stet","number":75}],"flow":"next","traits":[],"vectors":[]},{"name":"statement","text":"};","lines":[{"file":"site/src/picture/survey.stet","number":75}],"flow":"next","traits":[],"vectors":[]}]},{"name":"survey_surface_of$9f22odu1a","language":"JavaScript","notes":[],"instructions":[{"name":"statement","text":"const survey_surface_of$9f22odu1a = bed => {","lines":[{"file":"site/src/picture/survey.stet","number":79}],"flow":"next","traits":[],"vectors":[]},{"name":"statement","text":"  const x = grid_empty_field$o21cvwq65();","lines":[{"file":"site/src/picture/survey.stet","number":80}],"flow":"next","traits":[],"vectors":[]},{"name":"statement","text":"  const x2 = grid_empty_field$o21cvwq65();","lines":[{"file":"site/src/picture/survey.stet","number":80}],"flow":"next","traits":[],"vectors":[]},{"name":"statement","text":"  const x3 = grid_empty_field$o21cvwq65();","lines":[{"file":"site/src/picture/survey.stet","number":80}],"flow":"next","traits":[],"vectors":[]},{"name":"statement","text":"  const x4 = bed.c;","lines":[{"file":"site/src/picture/survey.stet","number":81}],"flow":"next","traits":[],"vectors":[]},{"name":"statement","text":"  const x5 = x4.length;","lines":[{"file":"site/src/picture/survey.stet","number":81}],"flow":"next","traits":[],"vectors":[]},{"name":"statement","text":"  for (let x6 = 0; x6 < x5; x6++) {","lines":[{"file":"site/src/picture/survey.stet","number":81}],"flow":"next","traits":[],"vectors":[]},{"name":"statement","text":"    const x7 = x4[x6];","lines":[{"file":"site/src/picture/survey.stet","number":81}],"flow":"next","traits":[],"vectors":[]},{"name":"statement","text":"    x6 < x.length || $stop($kindIndex, \"site/src/picture/survey.stet:82\");","lines":[{"file":"site/src/picture/survey.stet","number":82}],"flow":"guard","traits":[],"vectors":[]},{"name":"statement","text":"    const x8 = Math.fround($f32(x7.s) / 500);","lines":[{"file":"site/src/picture/survey.stet","number":82}],"flow":"next","traits":[],"vectors":[]},{"name":"statement","text":"    const x9 = x8 > 0 ? x8 : 0;","lines":[{"file":"site/src/picture/survey.stet","number":82}],"flow":"next","traits":[],"vectors":[]},{"name":"statement","text":"    x.a[x6] = x9 > 1 ? 1 : x9;","lines":[{"file":"site/src/picture/survey.stet","number":82}],"flow":"next","traits":[],"vectors":[]},{"name":"statement","text":"    x6 < x2.length || $stop($kindIndex, \"site/src/picture/survey.stet:83\");","lines":[{"file":"site/src/picture/survey.stet","number":83}],"flow":"guard","traits":[],"vectors":[]},{"name":"statement","text":"    const x10 = grid_meters$6ac8c59xy(x7.u);","lines":[{"file":"site/src/picture/survey.stet","number":83}],"flow":"next","traits":[],"vectors":[]},{"name":"statement","text":"    const x11 = x10 > 0 ? x10 : 0;","lines":[{"file":"site/src/picture/survey.stet","number":83}],"flow":"next","traits":[],"vectors":[]},{"name":"statement","text":"    x2.a[x6] = x11 > 1 ? 1 : x11;","lines":[{"file":"site/src/picture/survey.stet","number":83}],"flow":"next","traits":[],"vectors":[]},{"name":"statement","text":"    if (column_Column_bedrock$7bg042pux(x7) === 0 /* basalt */) x3.a[$ix(x6, x3.length, \"site/src/picture/survey.stet:84\")] = 1;","lines":[{"file":"site/src/picture/survey.stet","number":84}],"flow":"guard","traits":[],"vectors":[]},{"name":"statement","text":"  }","lines":[{"file":"site/src/picture/survey.stet","number":84}],"flow":"next","traits":[],"vectors":[]},{"name":"statement","text":"  return [gpu_field_GpuField_new$eynun0d64(x), gpu_field_GpuField_new$eynun0d64(x2), gpu_field_GpuField_new$eynun0d64(x3)];","lines":[{"file":"site/src/picture/survey.stet","number":87}],"flow":"next","traits":[],"vectors":[]},{"name":"statement","text":"};","lines":[{"file":"site/src/picture/survey.stet","number":87}],"flow":"next","traits":[],"vectors":[]}]},{"name":"survey_Survey_maps$ou22tentj","language":"JavaScript","notes":[],"instructions":[{"name":"statement","text":"const survey_Survey_maps$ou22tentj = self => ({ r: self.r.e, w: self.w.e, f: self.f.e, l: self.l.e });","lines":[{"file":"site/src/picture/survey.stet","number":104}],"flow":"next","traits":[],"vectors":[]}]},{"name":"column_Column_new$btddkpw1b","language":"JavaScript","notes":[],"instructions":[{"name":"statement","text":"const column_Column_new$btddkpw1b = floor => ({ f: floor, b: [], r: floor, u: 0, s: 0 });","lines":[{"file":"site/src/rules/column.stet","number":23}],"flow":"next","traits":[],"vectors":[]}]},{"name":"column_Column_top$2egtrwq0l","language":"JavaScript","notes":[],"instructions":[{"name":"statement","text":"const column_Column_top$2egtrwq0l = self => {","lines":[{"file":"site/src/rules/column.stet","number":25}],"flow":"next","traits":[],"vectors":[]},{"name":"statement","text":"  let $1, $2, $3, $4, $5;","lines":[{"file":"site/src/rules/column.stet","number":25}],"flow":"next","traits":[],"vectors":[]},{"name":"statement","text":"  return $1 = self.r, $2 = self.u, $3 = self.s, typeof $1 == \"number\" && typeof $2 == \"number\" && (($4 = $1 + $2) === ($4 | 0) || $4 <= $MAX) && typeof $3 == \"number\" && (($5 = $4 + $3) === ($5 | 0) || $5 <= $MAX) ? $5 : $add($add($1, $2, \"site/src/rules/column.stet:25\"), $3, \"site/src/rules/column.stet:25\");","lines":[{"file":"site/src/rules/column.stet","number":25}],"flow":"guard","traits":[],"vectors":[]},{"name":"statement","text":"};","lines":[{"file":"site/src/rules/column.stet","number":25}],"flow":"next","traits":[],"vectors":[]}]},{"name":"column_Column_loose$fu2tq68x8","language":"JavaScript","notes":[],"instructions":[{"name":"statement","text":"const column_Column_loose$fu2tq68x8 = (self, sediment) => sediment === 1 /* sand */ ? self.s : self.u;","lines":[{"file":"site/src/rules/column.stet","number":27}],"flow":"next","traits":[],"vectors":[]}]},{"name":"column_Column_bedrock$7bg042pux","language":"JavaScript","notes":[],"instructions":[{"name":"statement","text":"const column_Column_bedrock$7bg042pux = self => {","lines":[{"file":"site/src/rules/column.stet","number":32}],"flow":"next","traits":[],"vectors":[]},{"name":"statement","text":"  const x = self.b;","lines":[{"file":"site/src/rules/column.stet","number":32}],"flow":"next","traits":[],"vectors":[]},{"name":"statement","text":"  const x2 = x.length;","lines":[{"file":"site/src/rules/column.stet","number":32}],"flow":"next","traits":[],"vectors":[]},{"name":"statement","text":"  return x2 > 0 ? x[x2 - 1 | 0].m : 0 /* basalt */;","lines":[{"file":"site/src/rules/column.stet","number":32}],"flow":"next","traits":[],"vectors":[]},{"name":"statement","text":"};","lines":[{"file":"site/src/rules/column.stet","number":32}],"flow":"next","traits":[],"vectors":[]}]},{"name":"column_Column_add_loose$3wtemaprv","language":"JavaScript","notes":[],"instructions":[{"name":"statement","text":"const column_Column_add_loose$3wtemaprv = (self, sediment, amount) => {","lines":[{"file":"site/src/rules/column.stet","number":41}],"flow":"next","traits":[],"vectors":[]},{"name":"statement","text":"  let $1, $2, $3, $4;","lines":[{"file":"site/src/rules/column.stet","number":41}],"flow":"next","traits":[],"vectors":[]},{"name":"statement","text":"  if (sediment === 1 /* sand */) {","lines":[{"file":"site/src/rules/column.stet","number":42}],"flow":"next","traits":[],"vectors":[]},{"name":"statement","text":"    const x = ($1 = self.s, typeof $1 == \"number\" && typeof amount == \"number\" && (($2 = $1 + amount) === ($2 | 0) || $2 <= $MAX) ? $2 : $addX($1, amount));","lines":[{"file":"site/src/rules/column.stet","number":42}],"flow":"next","traits":[],"vectors":[]},{"name":"statement","text":"    x >= 0 && (typeof x == \"number\" || x <= 72057594037927936n) || $stop($kindWhere, \"site/src/rules/column.stet:42\" + \" (not a valid Size)\");","lines":[{"file":"site/src/rules/column.stet","number":42}],"flow":"guard","traits":[],"vectors":[]},{"name":"statement","text":"    self.s = x;","lines":[{"file":"site/src/rules/column.stet","number":42}],"flow":"next","traits":[],"vectors":[]},{"name":"statement","text":"  } else {","lines":[{"file":"site/src/rules/column.stet","number":42}],"flow":"next","traits":[],"vectors":[]},{"name":"statement","text":"    const x2 = ($3 = self.u, typeof $3 == \"number\" && typeof amount == \"number\" && (($4 = $3 + amount) === ($4 | 0) || $4 <= $MAX) ? $4 : $addX($3, amount));","lines":[{"file":"site/src/rules/column.stet","number":42}],"flow":"next","traits":[],"vectors":[]},{"name":"statement","text":"    x2 >= 0 && (typeof x2 == \"number\" || x2 <= 72057594037927936n) || $stop($kindWhere, \"site/src/rules/column.stet:42\" + \" (not a valid Size)\");","lines":[{"file":"site/src/rules/column.stet","number":42}],"flow":"guard","traits":[],"vectors":[]},{"name":"statement","text":"    self.u = x2;","lines":[{"file":"site/src/rules/column.stet","number":42}],"flow":"next","traits":[],"vectors":[]},{"name":"statement","text":"  }","lines":[{"file":"site/src/rules/column.stet","number":42}],"flow":"next","traits":[],"vectors":[]},{"name":"statement","text":"};","lines":[{"file":"site/src/rules/column.stet","number":42}],"flow":"next","traits":[],"vectors":[]}]},{"name":"column_Column_take_loose$e5x6xhmmy","language":"JavaScript","notes":[],"instructions":[{"name":"statement","text":"const column_Column_take_loose$e5x6xhmmy = (self, sediment, wanted) => {","lines":[{"file":"site/src/rules/column.stet","number":46}],"flow":"next","traits":[],"vectors":[]},{"name":"statement","text":"  let $1, $2, $3, $4;","lines":[{"file":"site/src/rules/column.stet","number":46}],"flow":"next","traits":[],"vectors":[]},{"name":"statement","text":"  const x = ($1 = wanted, $2 = column_Column_loose$fu2tq68x8(self, sediment), $1 < $2 ? $1 : $2);","lines":[{"file":"site/src/rules/column.stet","number":47}],"flow":"next","traits":[],"vectors":[]},{"name":"statement","text":"  if (sediment === 1 /* sand */) {","lines":[{"file":"site/src/rules/column.stet","number":48}],"flow":"next","traits":[],"vectors":[]},{"name":"statement","text":"    self.s = ($3 = self.s, typeof $3 == \"number\" && typeof x == \"number\" ? $3 - x : $subX($3, x));","lines":[{"file":"site/src/rules/column.stet","number":48}],"flow":"next","traits":[],"vectors":[]},{"name":"statement","text":"    return x;","lines":[{"file":"site/src/rules/column.stet","number":49}],"flow":"next","traits":[],"vectors":[]},{"name":"statement","text":"  }","lines":[{"file":"site/src/rules/column.stet","number":49}],"flow":"next","traits":[],"vectors":[]},{"name":"statement","text":"  self.u = ($4 = self.u, typeof $4 == \"number\" && typeof x == \"number\" ? $4 - x : $subX($4, x));","lines":[{"file":"site/src/rules/column.stet","number":48}],"flow":"next","traits":[],"vectors":[]},{"name":"statement","text":"  return x;","lines":[{"file":"site/src/rules/column.stet","number":49}],"flow":"next","traits":[],"vectors":[]},{"name":"statement","text":"};","lines":[{"file":"site/src/rules/column.stet","number":49}],"flow":"next","traits":[],"vectors":[]}]},{"name":"column_Column_lay$33pfkbzz9","language":"JavaScript","notes":[],"instructions":[{"name":"statement","text":"const column_Column_lay$33pfkbzz9 = (self, material, amount, century) => {","lines":[{"file":"site/src/rules/column.stet","number":53}],"flow":"next","traits":[],"vectors":[]},{"name":"statement","text":"  let $1, $2, $3, $4, $5;","lines":[{"file":"site/src/rules/column.stet","number":53}],"flow":"next","traits":[],"vectors":[]},{"name":"statement","text":"  if (amount !== 0) {","lines":[{"file":"site/src/rules/column.stet","number":63}],"flow":"next","traits":[],"vectors":[]},{"name":"statement","text":"    self.r = ($1 = self.r, typeof $1 == \"number\" && typeof amount == \"number\" && (($2 = $1 + amount) === ($2 | 0) || $2 <= $MAX) ? $2 : $add($1, amount, \"site/src/rules/column.stet:61\"));","lines":[{"file":"site/src/rules/column.stet","number":61}],"flow":"guard","traits":[],"vectors":[]},{"name":"statement","text":"    const x = self.b;","lines":[{"file":"site/src/rules/column.stet","number":62}],"flow":"next","traits":[],"vectors":[]},{"name":"statement","text":"    const x2 = x.length - 1;","lines":[{"file":"site/src/rules/column.stet","number":62}],"flow":"next","traits":[],"vectors":[]},{"name":"statement","text":"    const x3 = x2 >= 0;","lines":[{"file":"site/src/rules/column.stet","number":63}],"flow":"next","traits":[],"vectors":[]},{"name":"statement","text":"    L27: {","lines":[{"file":"site/src/rules/column.stet","number":63}],"flow":"next","traits":[],"vectors":[]},{"name":"statement","text":"      if (x3) {","lines":[{"file":"site/src/rules/column.stet","number":63}],"flow":"next","traits":[],"vectors":[]},{"name":"statement","text":"        const x4 = x[x2];","lines":[{"file":"site/src/rules/column.stet","number":63}],"flow":"next","traits":[],"vectors":[]},{"name":"statement","text":"        if (x4.m === material && ($3 = x4.b, typeof century == \"number\" && typeof $3 == \"number\" ? century - $3 : $subX(century, $3)) < 120) {","lines":[{"file":"site/src/rules/column.stet","number":63}],"flow":"next","traits":[],"vectors":[]},{"name":"statement","text":"          const x5 = ($4 = x4.h, typeof $4 == \"number\" && typeof amount == \"number\" && (($5 = $4 + amount) === ($5 | 0) || $5 <= $MAX) ? $5 : $addX($4, amount));","lines":[{"file":"site/src/rules/column.stet","number":64}],"flow":"next","traits":[],"vectors":[]},{"name":"statement","text":"          x5 >= 0 && (typeof x5 == \"number\" || x5 <= 72057594037927936n) || $stop($kindWhere, \"site/src/rules/column.stet:64\" + \" (not a valid Size)\");","lines":[{"file":"site/src/rules/column.stet","number":64}],"flow":"guard","traits":[],"vectors":[]},{"name":"statement","text":"          x4.h = x5;","lines":[{"file":"site/src/rules/column.stet","number":64}],"flow":"next","traits":[],"vectors":[]},{"name":"statement","text":"          x4.e = century;","lines":[{"file":"site/src/rules/column.stet","number":65}],"flow":"next","traits":[],"vectors":[]},{"name":"statement","text":"          break L27;","lines":[{"file":"site/src/rules/column.stet","number":63}],"flow":"next","traits":[],"vectors":[]},{"name":"statement","text":"        }","lines":[{"file":"site/src/rules/column.stet","number":63}],"flow":"next","traits":[],"vectors":[]},{"name":"statement","text":"      }","lines":[{"file":"site/src/rules/column.stet","number":63}],"flow":"next","traits":[],"vectors":[]},{"name":"statement","text":"      x.push({ m: material, h: amount, b: century, e: century });","lines":[{"file":"site/src/rules/column.stet","number":67}],"flow":"next","traits":[],"vectors":[]},{"name":"statement","text":"    }","lines":[{"file":"site/src/rules/column.stet","number":67}],"flow":"next","traits":[],"vectors":[]},{"name":"statement","text":"  }","lines":[{"file":"site/src/rules/column.stet","number":67}],"flow":"next","traits":[],"vectors":[]},{"name":"statement","text":"};","lines":[{"file":"site/src/rules/column.stet","number":67}],"flow":"next","traits":[],"vectors":[]}]},{"name":"column_Column_chip$90rffxlrm","language":"JavaScript","notes":[],"instructions":[{"name":"statement","text":"const column_Column_chip$90rffxlrm = (self, wanted) => {","lines":[{"file":"site/src/rules/column.stet","number":72}],"flow":"next","traits":[],"vectors":[]},{"name":"statement","text":"  let $1, $2;","lines":[{"file":"site/src/rules/column.stet","number":72}],"flow":"next","traits":[],"vectors":[]},{"name":"statement","text":"  let x = self.b;","lines":[{"file":"site/src/rules/column.stet","number":79}],"flow":"next","traits":[],"vectors":[]},{"name":"statement","text":"  const x2 = x.length - 1;","lines":[{"file":"site/src/rules/column.stet","number":79}],"flow":"next","traits":[],"vectors":[]},{"name":"statement","text":"  if (x2 < 0) return 0;","lines":[{"file":"site/src/rules/column.stet","number":80}],"flow":"next","traits":[],"vectors":[]},{"name":"statement","text":"  const x3 = x[x2];","lines":[{"file":"site/src/rules/column.stet","number":81}],"flow":"next","traits":[],"vectors":[]},{"name":"statement","text":"  const x4 = x3.h;","lines":[{"file":"site/src/rules/column.stet","number":81}],"flow":"next","traits":[],"vectors":[]},{"name":"statement","text":"  const x5 = wanted < x4 ? wanted : x4;","lines":[{"file":"site/src/rules/column.stet","number":81}],"flow":"next","traits":[],"vectors":[]},{"name":"statement","text":"  self.r = ($1 = self.r, typeof $1 == \"number\" && typeof x5 == \"number\" && (($2 = $1 - x5) === ($2 | 0) || $2 >= -$MAX) ? $2 : $sub($1, x5, \"site/src/rules/column.stet:82\"));","lines":[{"file":"site/src/rules/column.stet","number":82}],"flow":"guard","traits":[],"vectors":[]},{"name":"statement","text":"  x = self.b;","lines":[{"file":"site/src/rules/column.stet","number":83}],"flow":"next","traits":[],"vectors":[]},{"name":"statement","text":"  if (x5 === x4) {","lines":[{"file":"site/src/rules/column.stet","number":83}],"flow":"next","traits":[],"vectors":[]},{"name":"statement","text":"    x.length ? x.pop() : null;","lines":[{"file":"site/src/rules/column.stet","number":83}],"flow":"next","traits":[],"vectors":[]},{"name":"statement","text":"    return x5;","lines":[{"file":"site/src/rules/column.stet","number":84}],"flow":"next","traits":[],"vectors":[]},{"name":"statement","text":"  }","lines":[{"file":"site/src/rules/column.stet","number":84}],"flow":"next","traits":[],"vectors":[]},{"name":"statement","text":"  x3.h = typeof x4 == \"number\" && typeof x5 == \"number\" ? x4 - x5 : $subX(x4, x5);","lines":[{"file":"site/src/rules/column.stet","number":83}],"flow":"next","traits":[],"vectors":[]},{"name":"statement","text":"  return x5;","lines":[{"file":"site/src/rules/column.stet","number":84}],"flow":"next","traits":[],"vectors":[]},{"name":"statement","text":"};","lines":[{"file":"site/src/rules/column.stet","number":84}],"flow":"next","traits":[],"vectors":[]}]},{"name":"column_Column_move_floor$1j1016six","language":"JavaScript","notes":[],"instructions":[{"name":"statement","text":"const column_Column_move_floor$1j1016six = (self, rise) => {","lines":[{"file":"site/src/rules/column.stet","number":88}],"flow":"next","traits":[],"vectors":[]},{"name":"statement","text":"  let $1, $2, $3, $4;","lines":[{"file":"site/src/rules/column.stet","number":88}],"flow":"next","traits":[],"vectors":[]},{"name":"statement","text":"  self.f = ($1 = self.f, typeof $1 == \"number\" && typeof rise == \"number\" && (($2 = $1 + rise) === ($2 | 0) || $2 <= $MAX && $2 >= -$MAX) ? $2 : $add($1, rise, \"site/src/rules/column.stet:91\"));","lines":[{"file":"site/src/rules/column.stet","number":91}],"flow":"guard","traits":[],"vectors":[]},{"name":"statement","text":"  self.r = ($3 = self.r, typeof $3 == \"number\" && typeof rise == \"number\" && (($4 = $3 + rise) === ($4 | 0) || $4 <= $MAX && $4 >= -$MAX) ? $4 : $add($3, rise, \"site/src/rules/column.stet:92\"));","lines":[{"file":"site/src/rules/column.stet","number":92}],"flow":"guard","traits":[],"vectors":[]},{"name":"statement","text":"};","lines":[{"file":"site/src/rules/column.stet","number":92}],"flow":"next","traits":[],"vectors":[]}]},{"name":"seabed_Seabed_new$hetebd8b1","language":"JavaScript","notes":[],"instructions":[{"name":"statement","text":"const seabed_Seabed_new$hetebd8b1 = floors => ({ c: Slice_map$g9v8x3uel(floors, column_Column_new$btddkpw1b), b: { a: 0, r: 0, u: 0, s: 0, d: 0 }, w: 0, e: 0 });","lines":[{"file":"site/src/rules/seabed.stet","number":30}],"flow":"next","traits":[],"vectors":[]}]},{"name":"seabed_Seabed_depth$2kaohtk7v","language":"JavaScript","notes":[],"instructions":[{"name":"statement","text":"const seabed_Seabed_depth$2kaohtk7v = (self, cell) => {","lines":[{"file":"site/src/rules/seabed.stet","number":35}],"flow":"next","traits":[],"vectors":[]},{"name":"statement","text":"  let $1, $2, $3;","lines":[{"file":"site/src/rules/seabed.stet","number":35}],"flow":"next","traits":[],"vectors":[]},{"name":"statement","text":"  return $1 = self.w, $2 = column_Column_top$2egtrwq0l(self.c[cell] ?? $noItem(\"site/src/rules/seabed.stet:35\")), typeof $1 == \"number\" && typeof $2 == \"number\" && (($3 = $1 - $2) === ($3 | 0) || $3 <= $MAX && $3 >= -$MAX) ? $3 : $sub($1, $2, \"site/src/rules/seabed.stet:35\");","lines":[{"file":"site/src/rules/seabed.stet","number":35}],"flow":"guard","traits":[],"vectors":[]},{"name":"statement","text":"};","lines":[{"file":"site/src/rules/seabed.stet","number":35}],"flow":"next","traits":[],"vectors":[]}]},{"name":"seabed_Seabed_is_habitable$17hpypiku","language":"JavaScript","notes":[],"instructions":[{"name":"statement","text":"const seabed_Seabed_is_habitable$17hpypiku = (self, cell) => {","lines":[{"file":"site/src/rules/seabed.stet","number":37}],"flow":"next","traits":[],"vectors":[]},{"name":"statement","text":"  const x = seabed_Seabed_depth$2kaohtk7v(self, cell);","lines":[{"file":"site/src/rules/seabed.stet","number":38}],"flow":"next","traits":[],"vectors":[]},{"name":"statement","text":"  return x > 0 && x <= 60000 && self.c[cell].s < 500;","lines":[{"file":"site/src/rules/seabed.stet","number":38}],"flow":"next","traits":[],"vectors":[]},{"name":"statement","text":"};","lines":[{"file":"site/src/rules/seabed.stet","number":38}],"flow":"next","traits":[],"vectors":[]}]},{"name":"seabed_Seabed_grow$8osb3bkyq","language":"JavaScript","notes":[],"instructions":[{"name":"statement","text":"const seabed_Seabed_grow$8osb3bkyq = (self, cell, wanted) => {","lines":[{"file":"site/src/rules/seabed.stet","number":42}],"flow":"next","traits":[],"vectors":[]},{"name":"statement","text":"  let $1, $2, $3, $4, $5, $6;","lines":[{"file":"site/src/rules/seabed.stet","number":42}],"flow":"next","traits":[],"vectors":[]},{"name":"statement","text":"  if (seabed_Seabed_is_habitable$17hpypiku(self, cell)) {","lines":[{"file":"site/src/rules/seabed.stet","number":56}],"flow":"next","traits":[],"vectors":[]},{"name":"statement","text":"    const x = ($1 = wanted, $2 = seabed_Seabed_depth$2kaohtk7v(self, cell), $1 < $2 ? $1 : $2);","lines":[{"file":"site/src/rules/seabed.stet","number":57}],"flow":"next","traits":[],"vectors":[]},{"name":"statement","text":"    column_Column_lay$33pfkbzz9(self.c[cell], 1 /* reef */, x, self.e);","lines":[{"file":"site/src/rules/seabed.stet","number":58}],"flow":"next","traits":[],"vectors":[]},{"name":"statement","text":"    const x2 = self.b;","lines":[{"file":"site/src/rules/seabed.stet","number":59}],"flow":"next","traits":[],"vectors":[]},{"name":"statement","text":"    x2.a = ($3 = x2.a, typeof $3 == \"number\" && (($4 = $3 + x) === ($4 | 0) || $4 <= $MAX) ? $4 : $add($3, x, \"site/src/rules/seabed.stet:59\"));","lines":[{"file":"site/src/rules/seabed.stet","number":59}],"flow":"guard","traits":[],"vectors":[]},{"name":"statement","text":"    x2.r = ($5 = x2.r, typeof $5 == \"number\" && (($6 = $5 + x) === ($6 | 0) || $6 <= $MAX) ? $6 : $add($5, x, \"site/src/rules/seabed.stet:60\"));","lines":[{"file":"site/src/rules/seabed.stet","number":60}],"flow":"guard","traits":[],"vectors":[]},{"name":"statement","text":"    return x;","lines":[{"file":"site/src/rules/seabed.stet","number":61}],"flow":"next","traits":[],"vectors":[]},{"name":"statement","text":"  }","lines":[{"file":"site/src/rules/seabed.stet","number":61}],"flow":"next","traits":[],"vectors":[]},{"name":"statement","text":"  return 0;","lines":[{"file":"site/src/rules/seabed.stet","number":56}],"flow":"next","traits":[],"vectors":[]},{"name":"statement","text":"};","lines":[{"file":"site/src/rules/seabed.stet","number":56}],"flow":"next","traits":[],"vectors":[]}]},{"name":"seabed_Seabed_set_waterline$fhzd6iip5","language":"JavaScript","notes":[],"instructions":[{"name":"statement","text":"const seabed_Seabed_set_waterline$fhzd6iip5 = (self, height) => self.w = height;","lines":[{"file":"site/src/rules/seabed.stet","number":73}],"flow":"next","traits":[],"vectors":[]}]},{"name":"seabed_Seabed_pass_century$a6zfrxdqw","language":"JavaScript","notes":[],"instructions":[{"name":"statement","text":"const seabed_Seabed_pass_century$a6zfrxdqw = self => {","lines":[{"file":"site/src/rules/seabed.stet","number":79}],"flow":"next","traits":[],"vectors":[]},{"name":"statement","text":"  let $1, $2;","lines":[{"file":"site/src/rules/seabed.stet","number":79}],"flow":"next","traits":[],"vectors":[]},{"name":"statement","text":"  const x = ($1 = self.e, typeof $1 == \"number\" && (($2 = $1 + 1) === ($2 | 0) || $2 <= $MAX) ? $2 : $addX($1, 1));","lines":[{"file":"site/src/rules/seabed.stet","number":82}],"flow":"next","traits":[],"vectors":[]},{"name":"statement","text":"  x >= 0 && (typeof x == \"number\" || x <= 72057594037927936n) || $stop($kindWhere, \"site/src/rules/seabed.stet:82\" + \" (not a valid Size)\");","lines":[{"file":"site/src/rules/seabed.stet","number":82}],"flow":"guard","traits":[],"vectors":[]},{"name":"statement","text":"  self.e = x;","lines":[{"file":"site/src/rules/seabed.stet","number":82}],"flow":"next","traits":[],"vectors":[]},{"name":"statement","text":"};","lines":[{"file":"site/src/rules/seabed.stet","number":82}],"flow":"next","traits":[],"vectors":[]}]},{"name":"seabed_Seabed_shatter$jn08ztoig","language":"JavaScript","notes":[],"instructions":[{"name":"statement","text":"const seabed_Seabed_shatter$jn08ztoig = (self, cell, wanted) => {","lines":[{"file":"site/src/rules/seabed.stet","number":87}],"flow":"next","traits":[],"vectors":[]},{"name":"statement","text":"  let $1, $2, $3, $4;","lines":[{"file":"site/src/rules/seabed.stet","number":87}],"flow":"next","traits":[],"vectors":[]},{"name":"statement","text":"  const x = self.c;","lines":[{"file":"site/src/rules/seabed.stet","number":91}],"flow":"next","traits":[],"vectors":[]},{"name":"statement","text":"  const x2 = x[cell] ?? $noItem(\"site/src/rules/seabed.stet:91\");","lines":[{"file":"site/src/rules/seabed.stet","number":91}],"flow":"guard","traits":[],"vectors":[]},{"name":"statement","text":"  const x3 = column_Column_bedrock$7bg042pux(x2);","lines":[{"file":"site/src/rules/seabed.stet","number":93}],"flow":"next","traits":[],"vectors":[]},{"name":"statement","text":"  if (x3 !== 0 /* basalt */) {","lines":[{"file":"site/src/rules/seabed.stet","number":93}],"flow":"next","traits":[],"vectors":[]},{"name":"statement","text":"    const x4 = column_Column_chip$90rffxlrm(x2, wanted);","lines":[{"file":"site/src/rules/seabed.stet","number":94}],"flow":"next","traits":[],"vectors":[]},{"name":"statement","text":"    column_Column_add_loose$3wtemaprv(x[cell], x3 === 3 /* sand */ ? 1 /* sand */ : 0 /* rubble */, x4);","lines":[{"file":"site/src/rules/seabed.stet","number":95}],"flow":"next","traits":[],"vectors":[]},{"name":"statement","text":"    if (x3 === 1 /* reef */) {","lines":[{"file":"site/src/rules/seabed.stet","number":95}],"flow":"next","traits":[],"vectors":[]},{"name":"statement","text":"      const x5 = self.b;","lines":[{"file":"site/src/rules/seabed.stet","number":97}],"flow":"next","traits":[],"vectors":[]},{"name":"statement","text":"      x5.r = ($1 = x5.r, typeof $1 == \"number\" && typeof x4 == \"number\" && (($2 = $1 - x4) === ($2 | 0) || $2 >= -$MAX) ? $2 : $sub($1, x4, \"site/src/rules/seabed.stet:97\"));","lines":[{"file":"site/src/rules/seabed.stet","number":97}],"flow":"guard","traits":[],"vectors":[]},{"name":"statement","text":"      x5.u = ($3 = x5.u, typeof $3 == \"number\" && typeof x4 == \"number\" && (($4 = $3 + x4) === ($4 | 0) || $4 <= $MAX) ? $4 : $add($3, x4, \"site/src/rules/seabed.stet:98\"));","lines":[{"file":"site/src/rules/seabed.stet","number":98}],"flow":"guard","traits":[],"vectors":[]},{"name":"statement","text":"    }","lines":[{"file":"site/src/rules/seabed.stet","number":98}],"flow":"next","traits":[],"vectors":[]},{"name":"statement","text":"  }","lines":[{"file":"site/src/rules/seabed.stet","number":98}],"flow":"next","traits":[],"vectors":[]},{"name":"statement","text":"};","lines":[{"file":"site/src/rules/seabed.stet","number":98}],"flow":"next","traits":[],"vectors":[]}]},{"name":"seabed_Seabed_grind$ix682p7jz","language":"JavaScript","notes":[],"instructions":[{"name":"statement","text":"const seabed_Seabed_grind$ix682p7jz = (self, cell, wanted) => {","lines":[{"file":"site/src/rules/seabed.stet","number":103}],"flow":"next","traits":[],"vectors":[]},{"name":"statement","text":"  let $1, $2, $3, $4;","lines":[{"file":"site/src/rules/seabed.stet","number":103}],"flow":"next","traits":[],"vectors":[]},{"name":"statement","text":"  const x = self.c;","lines":[{"file":"site/src/rules/seabed.stet","number":106}],"flow":"next","traits":[],"vectors":[]},{"name":"statement","text":"  const x2 = column_Column_take_loose$e5x6xhmmy(x[cell] ?? $noItem(\"site/src/rules/seabed.stet:106\"), 0 /* rubble */, wanted);","lines":[{"file":"site/src/rules/seabed.stet","number":106}],"flow":"guard","traits":[],"vectors":[]},{"name":"statement","text":"  column_Column_add_loose$3wtemaprv(x[cell], 1 /* sand */, x2);","lines":[{"file":"site/src/rules/seabed.stet","number":107}],"flow":"next","traits":[],"vectors":[]},{"name":"statement","text":"  const x3 = self.b;","lines":[{"file":"site/src/rules/seabed.stet","number":108}],"flow":"next","traits":[],"vectors":[]},{"name":"statement","text":"  x3.u = ($1 = x3.u, typeof $1 == \"number\" && typeof x2 == \"number\" && (($2 = $1 - x2) === ($2 | 0) || $2 >= -$MAX) ? $2 : $sub($1, x2, \"site/src/rules/seabed.stet:108\"));","lines":[{"file":"site/src/rules/seabed.stet","number":108}],"flow":"guard","traits":[],"vectors":[]},{"name":"statement","text":"  x3.s = ($3 = x3.s, typeof $3 == \"number\" && typeof x2 == \"number\" && (($4 = $3 + x2) === ($4 | 0) || $4 <= $MAX) ? $4 : $add($3, x2, \"site/src/rules/seabed.stet:109\"));","lines":[{"file":"site/src/rules/seabed.stet","number":109}],"flow":"guard","traits":[],"vectors":[]},{"name":"statement","text":"};","lines":[{"file":"site/src/rules/seabed.stet","number":109}],"flow":"next","traits":[],"vectors":[]}]},{"name":"seabed_Seabed_carry$ajltznz4e","language":"JavaScript","notes":[],"instructions":[{"name":"statement","text":"const seabed_Seabed_carry$ajltznz4e = (self, sediment, from, to, wanted) => {","lines":[{"file":"site/src/rules/seabed.stet","number":112}],"flow":"next","traits":[],"vectors":[]},{"name":"statement","text":"  const x = self.c;","lines":[{"file":"site/src/rules/seabed.stet","number":115}],"flow":"next","traits":[],"vectors":[]},{"name":"statement","text":"  const x2 = x.length;","lines":[{"file":"site/src/rules/seabed.stet","number":115}],"flow":"next","traits":[],"vectors":[]},{"name":"statement","text":"  const x3 = column_Column_take_loose$e5x6xhmmy(x[from] ?? $noItem(\"site/src/rules/seabed.stet:115\"), sediment, wanted);","lines":[{"file":"site/src/rules/seabed.stet","number":115}],"flow":"guard","traits":[],"vectors":[]},{"name":"statement","text":"  to < x2 || $stop($kindIndex, \"site/src/rules/seabed.stet:116\");","lines":[{"file":"site/src/rules/seabed.stet","number":116}],"flow":"guard","traits":[],"vectors":[]},{"name":"statement","text":"  column_Column_add_loose$3wtemaprv(x[to], sediment, x3);","lines":[{"file":"site/src/rules/seabed.stet","number":116}],"flow":"next","traits":[],"vectors":[]},{"name":"statement","text":"};","lines":[{"file":"site/src/rules/seabed.stet","number":116}],"flow":"next","traits":[],"vectors":[]}]},{"name":"seabed_Seabed_spill$gu79y2re4","language":"JavaScript","notes":[],"instructions":[{"name":"statement","text":"const seabed_Seabed_spill$gu79y2re4 = (self, sediment, cell, wanted) => {","lines":[{"file":"site/src/rules/seabed.stet","number":120}],"flow":"next","traits":[],"vectors":[]},{"name":"statement","text":"  let $1, $2, $3, $4, $5, $6;","lines":[{"file":"site/src/rules/seabed.stet","number":120}],"flow":"next","traits":[],"vectors":[]},{"name":"statement","text":"  const x = column_Column_take_loose$e5x6xhmmy(self.c[cell] ?? $noItem(\"site/src/rules/seabed.stet:123\"), sediment, wanted);","lines":[{"file":"site/src/rules/seabed.stet","number":123}],"flow":"guard","traits":[],"vectors":[]},{"name":"statement","text":"  if (sediment === 1 /* sand */) {","lines":[{"file":"site/src/rules/seabed.stet","number":124}],"flow":"next","traits":[],"vectors":[]},{"name":"statement","text":"    const x2 = self.b;","lines":[{"file":"site/src/rules/seabed.stet","number":124}],"flow":"next","traits":[],"vectors":[]},{"name":"statement","text":"    x2.s = ($1 = x2.s, typeof $1 == \"number\" && typeof x == \"number\" && (($2 = $1 - x) === ($2 | 0) || $2 >= -$MAX) ? $2 : $sub($1, x, \"site/src/rules/seabed.stet:124\"));","lines":[{"file":"site/src/rules/seabed.stet","number":124}],"flow":"guard","traits":[],"vectors":[]},{"name":"statement","text":"  } else {","lines":[{"file":"site/src/rules/seabed.stet","number":124}],"flow":"next","traits":[],"vectors":[]},{"name":"statement","text":"    const x3 = self.b;","lines":[{"file":"site/src/rules/seabed.stet","number":124}],"flow":"next","traits":[],"vectors":[]},{"name":"statement","text":"    x3.u = ($3 = x3.u, typeof $3 == \"number\" && typeof x == \"number\" && (($4 = $3 - x) === ($4 | 0) || $4 >= -$MAX) ? $4 : $sub($3, x, \"site/src/rules/seabed.stet:124\"));","lines":[{"file":"site/src/rules/seabed.stet","number":124}],"flow":"guard","traits":[],"vectors":[]},{"name":"statement","text":"  }","lines":[{"file":"site/src/rules/seabed.stet","number":124}],"flow":"next","traits":[],"vectors":[]},{"name":"statement","text":"  const x4 = self.b;","lines":[{"file":"site/src/rules/seabed.stet","number":125}],"flow":"next","traits":[],"vectors":[]},{"name":"statement","text":"  const x5 = ($5 = x4.d, typeof $5 == \"number\" && typeof x == \"number\" && (($6 = $5 + x) === ($6 | 0) || $6 <= $MAX) ? $6 : $addX($5, x));","lines":[{"file":"site/src/rules/seabed.stet","number":125}],"flow":"next","traits":[],"vectors":[]},{"name":"statement","text":"  x5 >= 0 && (typeof x5 == \"number\" || x5 <= 72057594037927936n) || $stop($kindWhere, \"site/src/rules/seabed.stet:125\" + \" (not a valid Size)\");","lines":[{"file":"site/src/rules/seabed.stet","number":125}],"flow":"guard","traits":[],"vectors":[]},{"name":"statement","text":"  x4.d = x5;","lines":[{"file":"site/src/rules/seabed.stet","number":125}],"flow":"next","traits":[],"vectors":[]},{"name":"statement","text":"};","lines":[{"file":"site/src/rules/seabed.stet","number":125}],"flow":"next","traits":[],"vectors":[]}]},{"name":"seabed_Seabed_cement$965sc98cp","language":"JavaScript","notes":[],"instructions":[{"name":"statement","text":"const seabed_Seabed_cement$965sc98cp = (self, sediment, cell, wanted) => {","lines":[{"file":"site/src/rules/seabed.stet","number":129}],"flow":"next","traits":[],"vectors":[]},{"name":"statement","text":"  const x = self.c;","lines":[{"file":"site/src/rules/seabed.stet","number":132}],"flow":"next","traits":[],"vectors":[]},{"name":"statement","text":"  const x2 = column_Column_take_loose$e5x6xhmmy(x[cell] ?? $noItem(\"site/src/rules/seabed.stet:132\"), sediment, wanted);","lines":[{"file":"site/src/rules/seabed.stet","number":132}],"flow":"guard","traits":[],"vectors":[]},{"name":"statement","text":"  column_Column_lay$33pfkbzz9(x[cell], sediment === 1 /* sand */ ? 3 /* sand */ : 2 /* rubble */, x2, self.e);","lines":[{"file":"site/src/rules/seabed.stet","number":133}],"flow":"next","traits":[],"vectors":[]},{"name":"statement","text":"};","lines":[{"file":"site/src/rules/seabed.stet","number":133}],"flow":"next","traits":[],"vectors":[]}]},{"name":"seabed_Seabed_quarry$ji1ob8ocv","language":"JavaScript","notes":[],"instructions":[{"name":"statement","text":"const seabed_Seabed_quarry$ji1ob8ocv = (self, cell, wanted) => {","lines":[{"file":"site/src/rules/seabed.stet","number":152}],"flow":"next","traits":[],"vectors":[]},{"name":"statement","text":"  const x = self.c[cell] ?? $noItem(\"site/src/rules/seabed.stet:155\");","lines":[{"file":"site/src/rules/seabed.stet","number":155}],"flow":"guard","traits":[],"vectors":[]},{"name":"statement","text":"  if (x.b.length === 0) {","lines":[{"file":"site/src/rules/seabed.stet","number":155}],"flow":"next","traits":[],"vectors":[]},{"name":"statement","text":"    column_Column_move_floor$1j1016six(x, typeof wanted == \"number\" ? 0 - wanted : $subX(0, wanted));","lines":[{"file":"site/src/rules/seabed.stet","number":157}],"flow":"next","traits":[],"vectors":[]},{"name":"statement","text":"  } elseif (column_Column_bedrock$7bg042pux(x) === 0 /* basalt */) {","lines":[{"file":"site/src/rules/seabed.stet","number":156}],"flow":"next","traits":[],"vectors":[]},{"name":"statement","text":"    column_Column_chip$90rffxlrm(x, wanted);","lines":[{"file":"site/src/rules/seabed.stet","number":159}],"flow":"next","traits":[],"vectors":[]},{"name":"statement","text":"  }","lines":[{"file":"site/src/rules/seabed.stet","number":159}],"flow":"next","traits":[],"vectors":[]},{"name":"statement","text":"};","lines":[{"file":"site/src/rules/seabed.stet","number":159}],"flow":"next","traits":[],"vectors":[]}]},{"name":"world_World_new$mdhweyxo0","language":"JavaScript","notes":[],"instructions":[{"name":"statement","text":"const world_World_new$mdhweyxo0 = seed => {","lines":[{"file":"site/src/world.stet","number":23}],"flow":"next","traits":[],"vectors":[]},{"name":"statement","text":"  const x = seabed_Seabed_new$hetebd8b1(volcano_floors$i61wz519m(seed));","lines":[{"file":"site/src/world.stet","number":24}],"flow":"next","traits":[],"vectors":[]},{"name":"statement","text":"  const x2 = sea_Sea_new$aa32r0kqo(x, { f: 60, s: 1 });","lines":[{"file":"site/src/world.stet","number":25}],"flow":"next","traits":[],"vectors":[]},{"name":"statement","text":"  const x3 = land_Land_new$4ncfzqdvl(x2.d);","lines":[{"file":"site/src/world.stet","number":26}],"flow":"next","traits":[],"vectors":[]},{"name":"statement","text":"  return { s: x, e: x2, c: coral_Coral_new$ll09a2vba(seed), l: x3, u: surf_Surf_new$jzjltup9s(seed), w: { f: 60, s: 1 } };","lines":[{"file":"site/src/world.stet","number":26}],"flow":"next","traits":[],"vectors":[]},{"name":"statement","text":"};","lines":[{"file":"site/src/world.stet","number":26}],"flow":"next","traits":[],"vectors":[]}]},{"name":"world_World_step$3mbgmiwts","language":"JavaScript","notes":[],"instructions":[{"name":"statement","text":"const world_World_step$3mbgmiwts = self => {","lines":[{"file":"site/src/world.stet","number":29}],"flow":"next","traits":[],"vectors":[]},{"name":"statement","text":"  let $1, $2;","lines":[{"file":"site/src/world.stet","number":29}],"flow":"next","traits":[],"vectors":[]},{"name":"statement","text":"  seabed_Seabed_pass_century$a6zfrxdqw(self.s);","lines":[{"file":"site/src/world.stet","number":30}],"flow":"next","traits":[],"vectors":[]},{"name":"statement","text":"  const x = self.s;","lines":[{"file":"site/src/world.stet","number":31}],"flow":"next","traits":[],"vectors":[]},{"name":"statement","text":"  seabed_Seabed_set_waterline$fhzd6iip5(x, ($1 = x.e, typeof $1 == \"number\" && ($2 = $1 * 80) <= $MAX ? $2 : $mulX($1, 80)));","lines":[{"file":"site/src/world.stet","number":31}],"flow":"next","traits":[],"vectors":[]},{"name":"statement","text":"  sea_Sea_step$912m42d1i(self.e, self.w);","lines":[{"file":"site/src/world.stet","number":32}],"flow":"next","traits":[],"vectors":[]},{"name":"statement","text":"  coral_Coral_step$ftepb0rre(self.c, self.s, self.e);","lines":[{"file":"site/src/world.stet","number":33}],"flow":"next","traits":[],"vectors":[]},{"name":"statement","text":"  surf_Surf_step$4o666na7u(self.u, self.s, self.e, self.c.c);","lines":[{"file":"site/src/world.stet","number":34}],"flow":"next","traits":[],"vectors":[]},{"name":"statement","text":"  slopes_step$96a1sj58y(self.s, self.e.d);","lines":[{"file":"site/src/world.stet","number":35}],"flow":"next","traits":[],"vectors":[]},{"name":"statement","text":"  land_Land_step$aldi9ljuh(self.l, self.s, self.e);","lines":[{"file":"site/src/world.stet","number":36}],"flow":"next","traits":[],"vectors":[]},{"name":"statement","text":"  sea_Sea_sound$eoxg7zqqw(self.e, self.s);","lines":[{"file":"site/src/world.stet","number":37}],"flow":"next","traits":[],"vectors":[]},{"name":"statement","text":"};","lines":[{"file":"site/src/world.stet","number":37}],"flow":"next","traits":[],"vectors":[]}]},{"name":"stage__starts$3nu6dpg0u$1","language":"JavaScript","notes":[],"instructions":[{"name":"statement","text":"const stage__starts$3nu6dpg0u$1 = $$state__vars$variable(stage_has_gpu$3qfb4iggm());","lines":[{"file":"site/src/page/stage.stet","number":14}],"flow":"next","traits":[],"vectors":[]}]},{"name":"stage__starts$3nu6dpg0u$2","language":"JavaScript","notes":[],"instructions":[{"name":"statement","text":"const stage__starts$3nu6dpg0u$2 = $$state__vars$variable(stage_map_canvas$lz83hs58());","lines":[{"file":"site/src/page/stage.stet","number":15}],"flow":"next","traits":[],"vectors":[]}]}]}
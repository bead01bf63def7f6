import { copy as $$core__core$copy } from "stet-page/core/core.js";
import { unsettled as $$ports__browser_calls$unsettled } from "stet-page/ports/browser-calls.js";
import { acceptRoundedDown as $$ports__browser_values$acceptRoundedDown } from "stet-page/ports/browser-values.js";
import { acceptF64 as $$interop__boundary$acceptF64 } from "stet-page/interop/boundary.js";
import { mounted as $$core__closures$mounted } from "stet-page/core/closures.js";
import { apply as $$core__in_place$apply } from "stet-page/core/in-place.js";
import { markup as $$drawing__markup$markup } from "stet-page/drawing/markup.js";
import { same as $$core__in_place$same } from "stet-page/core/in-place.js";
import { $part as $part } from "stet-page/compiled.js";
import { $listSize as $listSize } from "stet-page/compiled.js";
import { $ix as $ix } from "stet-page/compiled.js";
import { $f32 as $f32 } from "stet-page/compiled.js";
import { $stop as $stop } from "stet-page/compiled.js";
import { $kindIndex as $kindIndex } from "stet-page/compiled.js";
import { $noItem as $noItem } from "stet-page/compiled.js";
import { $kindWhere as $kindWhere } from "stet-page/compiled.js";
import { $low32 as $low32 } from "stet-page/compiled.js";
import { $add as $add } from "stet-page/compiled.js";
import { $remX as $remX } from "stet-page/compiled.js";
import { $MAX as $MAX } from "stet-page/compiled.js";
import { $mul as $mul } from "stet-page/compiled.js";
import { $addX as $addX } from "stet-page/compiled.js";
import { $sub as $sub } from "stet-page/compiled.js";
import { $num as $num } from "stet-page/compiled.js";
import { $subX as $subX } from "stet-page/compiled.js";
import { $divX as $divX } from "stet-page/compiled.js";
import { $mulAddLow as $mulAddLow } from "stet-page/compiled.js";
import { $clamp64 as $clamp64 } from "stet-page/compiled.js";
import { $fillPart as $fillPart } from "stet-page/compiled.js";
import { startFile as $$state__owners$startFile } from "stet-page/state/owners.js";
import { write as $$state__vars$write } from "stet-page/state/vars.js";
import { task as $$routines__routines$task } from "stet-page/routines/routines.js";
import { endIfStopped as $$routines__routines$endIfStopped } from "stet-page/routines/routines.js";
import { sleep as $$routines__routines$sleep } from "stet-page/routines/routines.js";
import { nextFrame as $$routines__routines$nextFrame } from "stet-page/routines/routines.js";
import { release as $$gpu__gpu_values$release } from "stet-page/gpu/gpu-values.js";
import { $mulX as $mulX } from "stet-page/compiled.js";
import { unshare as $$gpu__gpu$unshare } from "stet-page/gpu/gpu.js";
import { compute as $$gpu__gpu$compute } from "stet-page/gpu/gpu.js";
import { lend as $$gpu__gpu$lend } from "stet-page/gpu/gpu.js";
import { fitted as $$gpu__gpu_values$fitted } from "stet-page/gpu/gpu-values.js";
import { status as $$gpu__gpu$status } from "stet-page/gpu/gpu.js";
import { filledBuffer as $$gpu__gpu_values$filledBuffer } from "stet-page/gpu/gpu-values.js";
import { upload as $$gpu__gpu_values$upload } from "stet-page/gpu/gpu-values.js";
import { lost as $$gpu__gpu$lost } from "stet-page/gpu/gpu.js";
import { start as $$gpu__gpu$start } from "stet-page/gpu/gpu.js";
import { draw as $$gpu__gpu$draw } from "stet-page/gpu/gpu.js";
import { viewOf as $$gpu__gpu$viewOf } from "stet-page/gpu/gpu.js";
import { beginDrawing as $$gpu__gpu$beginDrawing } from "stet-page/gpu/gpu.js";
import { endDrawing as $$gpu__gpu$endDrawing } from "stet-page/gpu/gpu.js";
import { newWritable as $$gpu__gpu$newWritable } from "stet-page/gpu/gpu.js";
import { paint as $$gpu__gpu$paint } from "stet-page/gpu/gpu.js";
import { $max as $max } from "stet-page/compiled.js";
import { handle as $$core__core$handle } from "stet-page/core/core.js";
import { screen as $$gpu__gpu$screen } from "stet-page/gpu/gpu.js";
import { showOnCanvas as $$gpu__gpu$showOnCanvas } from "stet-page/gpu/gpu.js";
import { $of32 as $of32 } from "stet-page/compiled.js";
import { $bits32 as $bits32 } from "stet-page/compiled.js";
import { $newListF32 as $newListF32 } from "stet-page/compiled.js";
import { $reserveF32 as $reserveF32 } from "stet-page/compiled.js";
import { $pushF32 as $pushF32 } from "stet-page/compiled.js";
import { $cloneNumbers as $cloneNumbers } from "stet-page/compiled.js";
import { variable as $$state__vars$variable } from "stet-page/state/vars.js";
import { beginFiles as $$state__owners$beginFiles } from "stet-page/state/owners.js";
import { mount as $$drawing__markup$mount } from "stet-page/drawing/markup.js";
function buffers$Crests$1a84g1pz4(x, y) { buffers$Grid$1a84g1pz4(x.l, y); buffers$Grid$1a84g1pz4(x.s, y); }
function buffers$Grid$1a84g1pz4(x, y) { y(x.cells); }
function buffers$Grid2$1a84g1pz4(x, y) { y(x.cells); }
function buffers$Layer$1a84g1pz4(x, y) { buffers$Grid2$1a84g1pz4(x.v, y); }
function buffers$Survey$1a84g1pz4(x, y) { buffers$Layer$1a84g1pz4(x.r, y); buffers$Layer$1a84g1pz4(x.w, y); buffers$Layer$1a84g1pz4(x.f, y); buffers$Layer$1a84g1pz4(x.l, y); buffers$Crests$1a84g1pz4(x.c, y); }
function buffers$SurveyOpt$1a84g1pz4(x, y) { if (x !== null) buffers$Survey$1a84g1pz4(x, y); }
function copy$Grid$lgjexzyu1(x) { return { width: x.width, height: x.height, cells: $$core__core$copy(x.cells) }; }
function toRuntime$Rgba$mmo06fbvu(x) { return { r: x.r, g: x.g, b: x.b, a: x.a }; }
const $browser$Element$client_width__get$dvtkbxbdh = (a0) => ($$ports__browser_calls$unsettled(), $$ports__browser_values$acceptRoundedDown(a0.clientWidth, "Element.client_width"));
const $browser$Element$client_height__get$dvtkbxbdh = (a0) => ($$ports__browser_calls$unsettled(), $$ports__browser_values$acceptRoundedDown(a0.clientHeight, "Element.client_height"));
const $browser$Window$device_pixel_ratio__get$dvtkbxbdh = (a0) => ($$ports__browser_calls$unsettled(), $$interop__boundary$acceptF64(a0.devicePixelRatio, "Window.device_pixel_ratio"));
const $browser$window$dvtkbxbdh = () => (window);
const $browser$HTMLCanvasElement$width__get$dvtkbxbdh = (a0) => ($$ports__browser_calls$unsettled(), $$ports__browser_values$acceptRoundedDown(a0.width, "HTMLCanvasElement.width"));
const $browser$HTMLCanvasElement$width__set$dvtkbxbdh = (a0, a1) => (a0.width = a1);
const $browser$HTMLCanvasElement$height__get$dvtkbxbdh = (a0) => ($$ports__browser_calls$unsettled(), $$ports__browser_values$acceptRoundedDown(a0.height, "HTMLCanvasElement.height"));
const $browser$HTMLCanvasElement$height__set$dvtkbxbdh = (a0, a1) => (a0.height = a1);
// Declares data
const names$Format$dvtkbxbdh = ["r8", "rgba8", "r16_float", "rg16_float", "rgba16_float", "r32_float", "rg32_float", "rgba32_float"];
// Declares ./site/src/nature/land.ways_out
const waysOut$cz1m38fx3 = [1, -1, 160, -160, 161, 159, -159, -161];
// Declares ./site/src/nature/slopes.neighbors
const neighbors$f3b01dnp6 = [1, 160, -1, -160];
// Declares ./site/src/nature/waves.shares
const shares$jtcf8hucu = new Float32Array([0.2800000011920929, 0.17000000178813934, 0.12999999523162842, 0.11999999731779099, 0.12999999523162842, 0.17000000178813934]);
// Declares std/shading.transparent
const transparent$8jwj0l4m4 = { r: 0, g: 0, b: 0, a: 0 };
// Declares std/page/graphics.create_writable_texture.sampler
const createWritableTexture_sampler_default$8jwj0l4m4 = { smooth: true, repeats: false, srgb: false, mipmaps: false, mostMipmaps: 14 };
// Declares ./site/src/picture/water.ocean
const ocean$5i7g2n1r6 = { r: 0.0030352699104696512, g: 0.03560131415724754, b: 0.16826939582824707 };
// Declares data
const names$Primitive$5i7g2n1r6 = ["points", "lines", "line_strip", "triangles", "triangle_strip"];
// Declares data
const names$Blend$5i7g2n1r6 = ["replace", "alpha", "premultiplied", "add", "multiply", "screen", "max", "sum"];
// Declares data
const names$Depth$5i7g2n1r6 = ["test_and_write", "test_only", "write_only", "ignore"];
// Declares data
const names$Limited$5i7g2n1r6 = ["corners", "instances"];
// Declares ./site/src/app.Page
const app_Page$hqpa64tea =  /* at site/src/app.stet:5:1 Page */() => {
   /* at site/src/app.stet:11:7 */const x =  /* at site/src/app.stet:11:7 */$$core__closures$mounted(function* (element) {
     /* at site/src/app.stet:11:17 */stage_show_map_on$jyaxeqb4i(element);
  });
   /* at site/src/app.stet:13:8 */const x2 =  /* at site/src/app.stet:13:8 */stage__starts$3nu6dpg0u$1();
   /* at site/src/app.stet:5:13 */return $$core__in_place$apply($$drawing__markup$markup`<main|dark<canvas~id=map~role=img~aria-label=The island from above}>{`, [x, x2 !== null && !x2 ? $$core__in_place$same($$core__in_place$apply($$drawing__markup$markup`<p|alert no-gpu^This page needs a browser that has WebGPU.`, [])) : $$core__in_place$same($$core__in_place$same(false))]);
};
// Declares ./site/src/grid.empty_field
const grid_empty_field$o21cvwq65 =  /* at site/src/grid.stet:19:1 empty_field */() =>  /* at site/src/grid.stet:19:33 */$part(new Float32Array( /* at site/src/grid.stet:19:33 */$listSize(25600)), 0);
// Declares ./site/src/grid.mean_around
const grid_mean_around$2k6vm0qm7 =  /* at site/src/grid.stet:22:1 mean_around */(field, cell) =>  /* at site/src/grid.stet:23:3 */Math.fround(Math.fround(Math.fround(Math.fround(field.a[ /* at site/src/grid.stet:23:3 */$ix(cell - 1, field.length, "site/src/grid.stet:23" /* is a guard */)] + field.a[ /* at site/src/grid.stet:23:3 */$ix(cell + 1, field.length, "site/src/grid.stet:23" /* is a guard */)]) + field.a[ /* at site/src/grid.stet:23:3 */$ix(cell - 160, field.length, "site/src/grid.stet:23" /* is a guard */)]) + field.a[ /* at site/src/grid.stet:23:3 */$ix(cell + 160, field.length, "site/src/grid.stet:23" /* is a guard */)]) * 0.25);
// Declares ./site/src/grid.meters
const grid_meters$6ac8c59xy =  /* at site/src/grid.stet:27:1 meters */length =>  /* at site/src/grid.stet:27:37 */Math.fround( /* at site/src/grid.stet:27:37 */$f32(length) / 1000);
// Declares ./site/src/grid.millimeters
const grid_millimeters$g1c7kwoam =  /* at site/src/grid.stet:30:1 millimeters */length => {
  const x = Math.fround(length * 1000);
   /* at site/src/grid.stet:30:43 */return x > 0 ? (x < 1000000000 ? x | 0 : 1000000000) : 0;
};
// Declares ./site/src/grid.cell_at
const grid_cell_at$k8jrf8acu =  /* at site/src/grid.stet:32:1 cell_at */place => {
  const x = place.y;
  const x2 = place.x;
   /* at site/src/grid.stet:33:3 */return (x > 0 ? (x < 159 ? x | 0 : 159) : 0) * 160 + (x2 > 0 ? (x2 < 159 ? x2 | 0 : 159) : 0);
};
// Declares ./site/src/grid.place_of
const grid_place_of$jqabguyes =  /* at site/src/grid.stet:36:1 place_of */cell =>  /* at site/src/grid.stet:36:39 */({ x: Math.fround(Math.fround(cell % 160) + 0.5), y: Math.fround(Math.fround((cell / 160) | 0) + 0.5) });
// Declares ./site/src/grid.is_in_the_deep
const grid_is_in_the_deep$j340t62xv =  /* at site/src/grid.stet:38:1 is_in_the_deep */cell => {
   /* at site/src/grid.stet:39:4 */const x =  /* at site/src/grid.stet:39:4 */grid_place_of$jqabguyes(cell);
  const x2 = Math.fround(x.x - 80);
  const x3 = Math.fround(x.y - 80);
   /* at site/src/grid.stet:39:3 */return Math.fround(Math.fround(x2 * x2) + Math.fround(x3 * x3)) >= 6084;
};
// Declares ./site/src/grid.each_cell
const grid_each_cell$56q8mrwv9 =  /* at site/src/grid.stet:43:1 each_cell */visit => {
   /* at site/src/grid.stet:44:3 */for (let x = 2; x < 158; x++) {
     /* at site/src/grid.stet:45:5 */const x2 = Math.fround(Math.fround(Math.fround(x) + 0.5) - 80);
    const x3 = Math.fround(Math.fround(Math.sqrt(Math.fround(6084 - Math.fround(x2 * x2)))) + 0.5);
    const x4 = x3 > 0 ? (x3 < 78 ? x3 | 0 : 78) : 0;
     /* at site/src/grid.stet:47:5 */const x5 = x * 160 + 80;
     /* at site/src/grid.stet:48:5 */let x6 = x5 - x4;
     /* at site/src/grid.stet:48:5 */const x7 = x5 + x4;
     /* at site/src/grid.stet:48:5 */for (; x6 < x7; x6++)  /* at site/src/grid.stet:48:50 */visit(x6);
  }
};
// Declares ./site/src/grid.each_cell
const grid_each_cell$7aodab3mt =  /* at site/src/grid.stet:43:1 each_cell */visit => {
   /* at site/src/grid.stet:44:3 */for (let x = 2; x < 158; x++) {
     /* at site/src/grid.stet:45:5 */const x2 = Math.fround(Math.fround(Math.fround(x) + 0.5) - 80);
    const x3 = Math.fround(Math.fround(Math.sqrt(Math.fround(6084 - Math.fround(x2 * x2)))) + 0.5);
    const x4 = x3 > 0 ? (x3 < 78 ? x3 | 0 : 78) : 0;
     /* at site/src/grid.stet:47:5 */const x5 = x * 160 + 80;
     /* at site/src/grid.stet:48:5 */let x6 = x5 - x4;
     /* at site/src/grid.stet:48:5 */const x7 = x5 + x4;
     /* at site/src/grid.stet:48:5 */for (; x6 < x7; x6++)  /* at site/src/grid.stet:48:50 */visit(x6);
  }
};
// Declares ./site/src/grid.each_cell
const grid_each_cell$hlmhv4415 =  /* at site/src/grid.stet:43:1 each_cell */visit => {
   /* at site/src/grid.stet:44:3 */for (let x = 2; x < 158; x++) {
     /* at site/src/grid.stet:45:5 */const x2 = Math.fround(Math.fround(Math.fround(x) + 0.5) - 80);
    const x3 = Math.fround(Math.fround(Math.sqrt(Math.fround(6084 - Math.fround(x2 * x2)))) + 0.5);
    const x4 = x3 > 0 ? (x3 < 78 ? x3 | 0 : 78) : 0;
     /* at site/src/grid.stet:47:5 */const x5 = x * 160 + 80;
     /* at site/src/grid.stet:48:5 */let x6 = x5 - x4;
     /* at site/src/grid.stet:48:5 */const x7 = x5 + x4;
     /* at site/src/grid.stet:48:5 */for (; x6 < x7; x6++)  /* at site/src/grid.stet:48:50 */visit(x6);
  }
};
// Declares ./site/src/grid.each_cell
const grid_each_cell$i249l6uuv =  /* at site/src/grid.stet:43:1 each_cell */visit => {
   /* at site/src/grid.stet:44:3 */for (let x = 2; x < 158; x++) {
     /* at site/src/grid.stet:45:5 */const x2 = Math.fround(Math.fround(Math.fround(x) + 0.5) - 80);
    const x3 = Math.fround(Math.fround(Math.sqrt(Math.fround(6084 - Math.fround(x2 * x2)))) + 0.5);
    const x4 = x3 > 0 ? (x3 < 78 ? x3 | 0 : 78) : 0;
     /* at site/src/grid.stet:47:5 */const x5 = x * 160 + 80;
     /* at site/src/grid.stet:48:5 */let x6 = x5 - x4;
     /* at site/src/grid.stet:48:5 */const x7 = x5 + x4;
     /* at site/src/grid.stet:48:5 */for (; x6 < x7; x6++)  /* at site/src/grid.stet:48:50 */visit(x6);
  }
};
// Declares ./site/src/grid.each_cell
const grid_each_cell$kv2dd6udt =  /* at site/src/grid.stet:43:1 each_cell */visit => {
   /* at site/src/grid.stet:44:3 */for (let x = 2; x < 158; x++) {
     /* at site/src/grid.stet:45:5 */const x2 = Math.fround(Math.fround(Math.fround(x) + 0.5) - 80);
    const x3 = Math.fround(Math.fround(Math.sqrt(Math.fround(6084 - Math.fround(x2 * x2)))) + 0.5);
    const x4 = x3 > 0 ? (x3 < 78 ? x3 | 0 : 78) : 0;
     /* at site/src/grid.stet:47:5 */const x5 = x * 160 + 80;
     /* at site/src/grid.stet:48:5 */let x6 = x5 - x4;
     /* at site/src/grid.stet:48:5 */const x7 = x5 + x4;
     /* at site/src/grid.stet:48:5 */for (; x6 < x7; x6++)  /* at site/src/grid.stet:48:50 */visit(x6);
  }
};
// Declares ./site/src/grid.each_cell
const grid_each_cell$mxziutxul =  /* at site/src/grid.stet:43:1 each_cell */visit => {
   /* at site/src/grid.stet:44:3 */for (let x = 2; x < 158; x++) {
     /* at site/src/grid.stet:45:5 */const x2 = Math.fround(Math.fround(Math.fround(x) + 0.5) - 80);
    const x3 = Math.fround(Math.fround(Math.sqrt(Math.fround(6084 - Math.fround(x2 * x2)))) + 0.5);
    const x4 = x3 > 0 ? (x3 < 78 ? x3 | 0 : 78) : 0;
     /* at site/src/grid.stet:47:5 */const x5 = x * 160 + 80;
     /* at site/src/grid.stet:48:5 */let x6 = x5 - x4;
     /* at site/src/grid.stet:48:5 */const x7 = x5 + x4;
     /* at site/src/grid.stet:48:5 */for (; x6 < x7; x6++)  /* at site/src/grid.stet:48:50 */visit(x6);
  }
};
// Declares ./site/src/grid.each_cell
const grid_each_cell$oeqggsiah =  /* at site/src/grid.stet:43:1 each_cell */visit => {
   /* at site/src/grid.stet:44:3 */for (let x = 2; x < 158; x++) {
     /* at site/src/grid.stet:45:5 */const x2 = Math.fround(Math.fround(Math.fround(x) + 0.5) - 80);
    const x3 = Math.fround(Math.fround(Math.sqrt(Math.fround(6084 - Math.fround(x2 * x2)))) + 0.5);
    const x4 = x3 > 0 ? (x3 < 78 ? x3 | 0 : 78) : 0;
     /* at site/src/grid.stet:47:5 */const x5 = x * 160 + 80;
     /* at site/src/grid.stet:48:5 */let x6 = x5 - x4;
     /* at site/src/grid.stet:48:5 */const x7 = x5 + x4;
     /* at site/src/grid.stet:48:5 */for (; x6 < x7; x6++)  /* at site/src/grid.stet:48:50 */visit(x6);
  }
};
// Declares ./site/src/nature/coral.Coral.new
const coral_Coral_new$ll09a2vba =  /* at site/src/nature/coral.stet:18:1 new */seed => {
   /* at site/src/nature/coral.stet:19:18 */const x =  /* at site/src/nature/coral.stet:19:18 */patchwork_Patchwork_new$e47r6qsrv(seed + 10, 6, 900);
   /* at site/src/nature/coral.stet:19:61 */const x2 =  /* at site/src/nature/coral.stet:19:61 */patchwork_Patchwork_new$e47r6qsrv(seed + 20, 3.4000000953674316, 5000);
   /* at site/src/nature/coral.stet:19:3 */return { c:  /* at site/src/nature/coral.stet:13:31 */grid_empty_field$o21cvwq65(), v: x, k: x2 };
};
// Declares ./site/src/nature/coral.Coral.step
const coral_Coral_step$ftepb0rre =  /* at site/src/nature/coral.stet:22:1 step */(self, bed, sea) => {
   /* at site/src/nature/coral.stet:23:3 */const x = self.v;
   /* at site/src/nature/coral.stet:23:3 */const x2 = bed.e;
   /* at site/src/nature/coral.stet:23:3 */patchwork_Patchwork_creep$i7b0q7amz(x, x2);
   /* at site/src/nature/coral.stet:24:3 */patchwork_Patchwork_creep$i7b0q7amz(self.k, x2);
   /* at site/src/nature/coral.stet:25:3 */grid_each_cell$56q8mrwv9(cell => {
     /* at site/src/nature/coral.stet:26:8 */if ( /* at site/src/nature/coral.stet:26:8 */seabed_Seabed_is_habitable$17hpypiku(bed, cell)) {
       /* at site/src/nature/coral.stet:27:7 */coral_Coral_spread$5dv809yzn(self, cell, Math.max( /* at site/src/nature/coral.stet:27:25 */coral_Coral_surf_coral$24wvdan27(self, cell, sea),  /* at site/src/nature/coral.stet:27:49 */coral_Coral_quiet_coral$atwi7w9qs(self, cell, sea)));
       /* at site/src/nature/coral.stet:28:26 */const x3 = self.c;
       /* at site/src/nature/coral.stet:28:11 */seabed_Seabed_grow$8osb3bkyq(bed, cell,  /* at site/src/nature/coral.stet:28:26 */grid_millimeters$g1c7kwoam(Math.fround(0.949999988079071 * x3.a[ /* at site/src/nature/coral.stet:28:26 */$ix(cell, x3.length, "site/src/nature/coral.stet:28" /* is a guard */)])));
    } else {
       /* at site/src/nature/coral.stet:30:7 */const x4 = self.c;
       /* at site/src/nature/coral.stet:30:7 */x4.a[ /* at site/src/nature/coral.stet:30:7 */$ix(cell, x4.length, "site/src/nature/coral.stet:30" /* is a guard */)] = 0;
    }
  });
};
// Declares ./site/src/nature/coral.Coral.spread
const coral_Coral_spread$5dv809yzn =  /* at site/src/nature/coral.stet:36:1 spread */(self, cell, room) => {
   /* at site/src/nature/coral.stet:37:15 */const x = self.c;
   /* at site/src/nature/coral.stet:37:15 */const x2 = x.a[ /* at site/src/nature/coral.stet:37:15 */$ix(cell, x.length, "site/src/nature/coral.stet:37" /* is a guard */)];
   /* at site/src/nature/coral.stet:37:15 */const x3 = room < x2 ? 0.30000001192092896 : Math.fround(0.03999999910593033 + Math.fround(0.5 *  /* at site/src/nature/coral.stet:37:66 */grid_mean_around$2k6vm0qm7(x, cell)));
   /* at site/src/nature/coral.stet:38:3 */x.a[cell] = Math.fround(x2 + Math.fround(Math.fround(Math.min(room, 1) - x2) * x3));
};
// Declares ./site/src/nature/coral.Coral.surf_coral
const coral_Coral_surf_coral$24wvdan27 =  /* at site/src/nature/coral.stet:42:1 surf_coral */(self, cell, sea) => {
   /* at site/src/nature/coral.stet:43:3 */const x = sea.w.e;
   /* at site/src/nature/coral.stet:43:3 */const x2 = x.a[ /* at site/src/nature/coral.stet:43:3 */$ix(cell, x.length, "site/src/nature/coral.stet:43" /* is a guard */)];
   /* at site/src/nature/coral.stet:44:15 */const x3 = sea.d;
   /* at site/src/nature/coral.stet:44:3 */const x4 = Math.fround(1 - Math.fround(x3.a[ /* at site/src/nature/coral.stet:44:15 */$ix(cell, x3.length, "site/src/nature/coral.stet:44" /* is a guard */)] /  /* at site/src/nature/coral.stet:44:34 */grid_meters$6ac8c59xy(60000)));
   /* at site/src/nature/coral.stet:45:13 */const x5 = sea.e;
   /* at site/src/nature/coral.stet:45:13 */const x6 = x5.m;
   /* at site/src/nature/coral.stet:45:13 */const x7 = Math.fround(1 - x6.a[ /* at site/src/nature/coral.stet:45:13 */$ix(cell, x6.length, "site/src/nature/coral.stet:45" /* is a guard */)]);
   /* at site/src/nature/coral.stet:45:40 */const x8 = x5.c;
  const x9 = Math.fround(Math.fround(x8.a[ /* at site/src/nature/coral.stet:45:40 */$ix(cell, x8.length, "site/src/nature/coral.stet:45" /* is a guard */)] - 1) / -0.75);
  const x10 = x9 > 0 ? x9 : 0;
  const x11 = x10 > 1 ? 1 : x10;
  const x12 = Math.fround(Math.fround(x2 - 0.05000000074505806) / 0.20000000298023224);
  const x13 = x12 > 0 ? x12 : 0;
  const x14 = x13 > 1 ? 1 : x13;
   /* at site/src/nature/coral.stet:47:3 */return Math.fround(Math.fround(Math.fround(Math.fround(x4 * x4) * Math.fround(x7 * Math.fround(Math.fround(x11 * x11) * Math.fround(3 - Math.fround(2 * x11))))) * Math.fround(Math.fround(0.800000011920929 * Math.fround(Math.fround(x14 * x14) * Math.fround(3 - Math.fround(2 * x14)))) + Math.fround(0.20000000298023224 * x2))) * Math.fround(0.699999988079071 + Math.fround(0.6000000238418579 *  /* at site/src/nature/coral.stet:47:53 */patchwork_Patchwork_at$9ow5d3w9y(self.v, cell))));
};
// Declares ./site/src/nature/coral.Coral.quiet_coral
const coral_Coral_quiet_coral$atwi7w9qs =  /* at site/src/nature/coral.stet:52:1 quiet_coral */(self, cell, sea) => {
   /* at site/src/nature/coral.stet:53:3 */const x = sea.d;
   /* at site/src/nature/coral.stet:53:3 */const x2 = x.a[ /* at site/src/nature/coral.stet:53:3 */$ix(cell, x.length, "site/src/nature/coral.stet:53" /* is a guard */)];
  const x3 = Math.fround(Math.fround(x2 - 4) * 0.03125);
  const x4 = x3 > 0 ? x3 : 0;
  const x5 = x4 > 1 ? 1 : x4;
   /* at site/src/nature/coral.stet:54:3 */const x6 = Math.fround(Math.fround(Math.fround(x5 * x5) * Math.fround(3 - Math.fround(2 * x5))) * Math.fround(0.800000011920929 + Math.fround(0.4000000059604645 *  /* at site/src/nature/coral.stet:54:51 */patchwork_Patchwork_at$9ow5d3w9y(self.v, cell))));
  const x7 = Math.fround(Math.fround( /* at site/src/nature/coral.stet:55:39 */patchwork_Patchwork_at$9ow5d3w9y(self.k, cell) - 0.800000011920929) / 0.12000000476837158);
  const x8 = x7 > 0 ? x7 : 0;
  const x9 = x8 > 1 ? 1 : x8;
  const x10 = Math.fround(Math.fround(x2 - 60) / -15);
  const x11 = x10 > 0 ? x10 : 0;
  const x12 = x11 > 1 ? 1 : x11;
   /* at site/src/nature/coral.stet:56:58 */const x13 = sea.e.m;
  const x14 = Math.fround(Math.fround(x13.a[ /* at site/src/nature/coral.stet:56:58 */$ix(cell, x13.length, "site/src/nature/coral.stet:56" /* is a guard */)] - 0.949999988079071) / -0.34999996423721313);
  const x15 = x14 > 0 ? x14 : 0;
  const x16 = x15 > 1 ? 1 : x15;
   /* at site/src/nature/coral.stet:56:3 */return Math.fround(Math.fround(Math.fround(0.1599999964237213 * Math.max(x6, Math.fround(1.5 * Math.fround(Math.fround(x9 * x9) * Math.fround(3 - Math.fround(2 * x9)))))) * Math.fround(Math.fround(x12 * x12) * Math.fround(3 - Math.fround(2 * x12)))) * Math.fround(Math.fround(x16 * x16) * Math.fround(3 - Math.fround(2 * x16))));
};
// Declares ./site/src/nature/ebb.Ebb.new
const ebb_Ebb_new$f7g7r0dc =  /* at site/src/nature/ebb.stet:19:1 new */() =>  /* at site/src/nature/ebb.stet:19:27 */({ h:  /* at site/src/nature/ebb.stet:9:17 */grid_empty_field$o21cvwq65(), e:  /* at site/src/nature/ebb.stet:10:30 */grid_empty_field$o21cvwq65(), s:  /* at site/src/nature/ebb.stet:11:31 */grid_empty_field$o21cvwq65(), c:  /* at site/src/nature/ebb.stet:12:31 */grid_empty_field$o21cvwq65(), m:  /* at site/src/nature/ebb.stet:13:30 */grid_empty_field$o21cvwq65() });
// Declares ./site/src/nature/ebb.Ebb.step
const ebb_Ebb_step$fiqp7jg6h =  /* at site/src/nature/ebb.stet:21:1 step */(self, depths, energy) => {
   /* at site/src/nature/ebb.stet:22:3 */grid_each_cell$oeqggsiah(cell => {
     /* at site/src/nature/ebb.stet:23:5 */let x = self.e;
     /* at site/src/nature/ebb.stet:23:19 */const x2 =  /* at site/src/nature/ebb.stet:23:19 */ebb_Ebb_next_flow$ggqcy3udx(self, x.a[ /* at site/src/nature/ebb.stet:23:5 */$ix(cell, x.length, "site/src/nature/ebb.stet:23" /* is a guard */)], cell, cell + 1, depths);
     /* at site/src/nature/ebb.stet:23:5 */x.a[cell] = x2;
     /* at site/src/nature/ebb.stet:24:5 */x = self.s;
     /* at site/src/nature/ebb.stet:24:20 */const x3 =  /* at site/src/nature/ebb.stet:24:20 */ebb_Ebb_next_flow$ggqcy3udx(self, x.a[ /* at site/src/nature/ebb.stet:24:5 */$ix(cell, x.length, "site/src/nature/ebb.stet:24" /* is a guard */)], cell, cell + 160, depths);
     /* at site/src/nature/ebb.stet:24:5 */x.a[cell] = x3;
  });
   /* at site/src/nature/ebb.stet:27:3 */grid_each_cell$hlmhv4415(cell => {
     /* at site/src/nature/ebb.stet:28:15 */const x = energy.a[ /* at site/src/nature/ebb.stet:28:15 */$ix(cell, energy.length, "site/src/nature/ebb.stet:28" /* is a guard */)];
    const x2 = Math.fround(Math.fround(x - 0.20000000298023224) / -0.15000000596046448);
    const x3 = x2 > 0 ? x2 : 0;
    const x4 = x3 > 1 ? 1 : x3;
    const x5 = Math.fround(Math.fround(x4 * x4) * Math.fround(3 - Math.fround(2 * x4)));
     /* at site/src/nature/ebb.stet:29:16 */const x6 = depths.a[ /* at site/src/nature/ebb.stet:29:16 */$ix(cell, depths.length, "site/src/nature/ebb.stet:29" /* is a guard */)];
    const x7 = Math.fround(Math.fround(x6 - 40) / 110);
    const x8 = x7 > 0 ? x7 : 0;
    const x9 = x8 > 1 ? 1 : x8;
     /* at site/src/nature/ebb.stet:30:5 */let x10 = self.e;
     /* at site/src/nature/ebb.stet:30:5 */const x11 = Math.fround(x10.a[ /* at site/src/nature/ebb.stet:30:5 */$ix(cell - 1, x10.length, "site/src/nature/ebb.stet:30" /* is a guard */)] - x10.a[ /* at site/src/nature/ebb.stet:30:5 */$ix(cell, x10.length, "site/src/nature/ebb.stet:30" /* is a guard */)]);
     /* at site/src/nature/ebb.stet:30:5 */x10 = self.s;
     /* at site/src/nature/ebb.stet:30:5 */const x12 = Math.fround(Math.fround(x11 + x10.a[ /* at site/src/nature/ebb.stet:30:5 */$ix(cell - 160, x10.length, "site/src/nature/ebb.stet:30" /* is a guard */)]) - x10.a[ /* at site/src/nature/ebb.stet:30:5 */$ix(cell, x10.length, "site/src/nature/ebb.stet:30" /* is a guard */)]);
     /* at site/src/nature/ebb.stet:31:5 */x10 = self.h;
     /* at site/src/nature/ebb.stet:31:5 */const x13 = Math.fround(Math.fround(Math.fround(x10.a[ /* at site/src/nature/ebb.stet:31:5 */$ix(cell, x10.length, "site/src/nature/ebb.stet:31" /* is a guard */)] + x12) + Math.fround(0.009999999776482582 * x5)) * Math.fround(0.9950000047683716 - Math.fround(0.30000001192092896 * Math.fround(Math.fround(Math.fround(x9 * x9) * Math.fround(3 - Math.fround(2 * x9))) * Math.fround(1 - x5)))));
     /* at site/src/nature/ebb.stet:32:5 */x10.a[cell] = x6 > 0 ? x13 : 0;
     /* at site/src/nature/ebb.stet:33:5 */ebb_Ebb_spread_scour$s842ucsc(self, cell);
     /* at site/src/nature/ebb.stet:36:5 */const x14 = Math.fround( /* at site/src/nature/ebb.stet:36:12 */ebb_Ebb_arriving_murk$e52eyp1wf(self, cell) * Math.fround(1 - Math.fround(0.11999999731779099 * x)));
     /* at site/src/nature/ebb.stet:37:5 */x10 = self.m;
     /* at site/src/nature/ebb.stet:37:5 */x10.a[ /* at site/src/nature/ebb.stet:37:5 */$ix(cell, x10.length, "site/src/nature/ebb.stet:37" /* is a guard */)] = Math.fround(x14 + Math.fround(Math.fround(Math.fround(Math.fround(0.5 - x14) * 0.019999999552965164) * x5) * x5));
  });
};
// Declares ./site/src/nature/ebb.Ebb.muddy
const ebb_Ebb_muddy$lo0rfz6a6 =  /* at site/src/nature/ebb.stet:42:1 muddy */(self, cell, share) => {
   /* at site/src/nature/ebb.stet:42:55 */const x = self.m;
   /* at site/src/nature/ebb.stet:42:55 */const x2 = x.a[ /* at site/src/nature/ebb.stet:42:55 */$ix(cell, x.length, "site/src/nature/ebb.stet:42" /* is a guard */)];
   /* at site/src/nature/ebb.stet:42:55 */x.a[cell] = Math.fround(x2 + Math.fround(Math.fround(1 - x2) * share));
};
// Declares ./site/src/nature/ebb.Ebb.next_flow
const ebb_Ebb_next_flow$ggqcy3udx =  /* at site/src/nature/ebb.stet:45:1 next_flow */(self, flow, from, to, depths) => {
   /* at site/src/nature/ebb.stet:46:3 */const x = Math.max(Math.min(depths.a[ /* at site/src/nature/ebb.stet:46:3 */$ix(from, depths.length, "site/src/nature/ebb.stet:46" /* is a guard */)], depths.a[ /* at site/src/nature/ebb.stet:46:3 */$ix(to, depths.length, "site/src/nature/ebb.stet:46" /* is a guard */)]), 0);
   /* at site/src/nature/ebb.stet:47:3 */const x2 = self.h;
   /* at site/src/nature/ebb.stet:47:3 */return Math.fround(Math.fround(Math.fround(Math.fround(Math.fround(flow + Math.fround(0.4000000059604645 * Math.fround(x2.a[ /* at site/src/nature/ebb.stet:47:3 */$ix(from, x2.length, "site/src/nature/ebb.stet:47" /* is a guard */)] - x2.a[ /* at site/src/nature/ebb.stet:47:3 */$ix(to, x2.length, "site/src/nature/ebb.stet:47" /* is a guard */)]))) * 0.8999999761581421) * x) * x) / Math.fround(Math.fround(x * x) + 20));
};
// Declares ./site/src/nature/ebb.Ebb.spread_scour
const ebb_Ebb_spread_scour$s842ucsc =  /* at site/src/nature/ebb.stet:51:1 spread_scour */(self, cell) => {
   /* at site/src/nature/ebb.stet:52:10 */let x = self.e;
   /* at site/src/nature/ebb.stet:52:10 */const x2 = Math.fround(x.a[ /* at site/src/nature/ebb.stet:52:10 */$ix(cell, x.length, "site/src/nature/ebb.stet:52" /* is a guard */)] + x.a[ /* at site/src/nature/ebb.stet:52:10 */$ix(cell - 1, x.length, "site/src/nature/ebb.stet:52" /* is a guard */)]);
   /* at site/src/nature/ebb.stet:52:10 */x = self.s;
   /* at site/src/nature/ebb.stet:52:10 */const x3 = Math.fround(x.a[ /* at site/src/nature/ebb.stet:52:10 */$ix(cell, x.length, "site/src/nature/ebb.stet:52" /* is a guard */)] + x.a[ /* at site/src/nature/ebb.stet:52:10 */$ix(cell - 160, x.length, "site/src/nature/ebb.stet:52" /* is a guard */)]);
   /* at site/src/nature/ebb.stet:52:3 */const x4 = Math.fround(Math.fround(Math.sqrt(Math.fround(Math.fround(x2 * x2) + Math.fround(x3 * x3)))) * 0.5);
   /* at site/src/nature/ebb.stet:53:3 */x = self.c;
   /* at site/src/nature/ebb.stet:53:3 */cell < x.length ||  /* at site/src/nature/ebb.stet:53:3 */$stop($kindIndex, "site/src/nature/ebb.stet:53" /* is a guard */);
   /* at site/src/nature/ebb.stet:53:3 */const x5 = Math.fround(Math.fround(Math.fround(0.15000000596046448 * x4) / 0.17000000178813934) + Math.fround(0.8500000238418579 *  /* at site/src/nature/ebb.stet:53:55 */grid_mean_around$2k6vm0qm7(x, cell)));
   /* at site/src/nature/ebb.stet:53:3 */x.a[cell] = x5;
};
// Declares ./site/src/nature/ebb.Ebb.arriving_murk
const ebb_Ebb_arriving_murk$e52eyp1wf =  /* at site/src/nature/ebb.stet:57:1 arriving_murk */(self, cell) => {
   /* at site/src/nature/ebb.stet:58:19 */const x = self.e;
   /* at site/src/nature/ebb.stet:58:19 */const x2 = cell - 1;
   /* at site/src/nature/ebb.stet:58:19 */const x3 =  /* at site/src/nature/ebb.stet:58:19 */ebb_mixing$6yqbunmal(x.a[ /* at site/src/nature/ebb.stet:58:19 */$ix(x2, x.length, "site/src/nature/ebb.stet:58" /* is a guard */)]);
   /* at site/src/nature/ebb.stet:58:44 */const x4 =  /* at site/src/nature/ebb.stet:58:44 */ebb_mixing$6yqbunmal(-x.a[ /* at site/src/nature/ebb.stet:58:44 */$ix(cell, x.length, "site/src/nature/ebb.stet:58" /* is a guard */)]);
   /* at site/src/nature/ebb.stet:59:21 */const x5 = self.s;
   /* at site/src/nature/ebb.stet:59:21 */const x6 = cell - 160;
   /* at site/src/nature/ebb.stet:59:21 */const x7 =  /* at site/src/nature/ebb.stet:59:21 */ebb_mixing$6yqbunmal(x5.a[ /* at site/src/nature/ebb.stet:59:21 */$ix(x6, x5.length, "site/src/nature/ebb.stet:59" /* is a guard */)]);
   /* at site/src/nature/ebb.stet:59:50 */const x8 =  /* at site/src/nature/ebb.stet:59:50 */ebb_mixing$6yqbunmal(-x5.a[ /* at site/src/nature/ebb.stet:59:50 */$ix(cell, x5.length, "site/src/nature/ebb.stet:59" /* is a guard */)]);
   /* at site/src/nature/ebb.stet:60:3 */const x9 = self.m;
   /* at site/src/nature/ebb.stet:62:3 */return Math.fround(Math.fround(Math.fround(Math.fround(x9.a[ /* at site/src/nature/ebb.stet:60:3 */$ix(x2, x9.length, "site/src/nature/ebb.stet:60" /* is a guard */)] * x3) + Math.fround(x9.a[ /* at site/src/nature/ebb.stet:60:3 */$ix(cell + 1, x9.length, "site/src/nature/ebb.stet:60" /* is a guard */)] * x4)) + Math.fround(Math.fround(x9.a[x6] * x7) + Math.fround(x9.a[ /* at site/src/nature/ebb.stet:61:3 */$ix(cell + 160, x9.length, "site/src/nature/ebb.stet:61" /* is a guard */)] * x8))) / Math.fround(Math.fround(Math.fround(x3 + x4) + x7) + x8));
};
// Declares ./site/src/nature/ebb.mixing
const ebb_mixing$6yqbunmal =  /* at site/src/nature/ebb.stet:65:1 mixing */inflow =>  /* at site/src/nature/ebb.stet:66:3 */inflow > 0 ? Math.fround(0.029999999329447746 + inflow) : 0.029999999329447746;
// Declares ./site/src/nature/land.Land.new
const land_Land_new$4ncfzqdvl =  /* at site/src/nature/land.stet:16:1 new */depths =>  /* at site/src/nature/land.stet:17:3 */({ p:  /* at site/src/nature/land.stet:18:13 */Slice_map$cz1m38fx3(depths, depth => {
   /* at site/src/nature/land.stet:18:33 */if (depth < -0.800000011920929) {
    const x = Math.fround(Math.fround(depth - -190) / 120);
    const x2 = x > 0 ? x : 0;
    const x3 = x2 > 1 ? 1 : x2;
     /* at site/src/nature/land.stet:19:7 */return Math.fround(Math.fround(x3 * x3) * Math.fround(3 - Math.fround(2 * x3)));
  }
   /* at site/src/nature/land.stet:21:7 */return 0;
}), s:  /* at site/src/nature/land.stet:13:75 */grid_empty_field$o21cvwq65() });
// Declares ./site/src/nature/land.Land.step
const land_Land_step$aldi9ljuh =  /* at site/src/nature/land.stet:26:1 step */(self, bed, sea) => {
   /* at site/src/nature/land.stet:27:37 */const x =  /* at site/src/nature/land.stet:27:37 */grid_empty_field$o21cvwq65();
   /* at site/src/nature/land.stet:27:14 */const x2 = self.s;
   /* at site/src/nature/land.stet:27:14 */self.s = x;
   /* at site/src/nature/land.stet:28:3 */grid_each_cell$7aodab3mt(cell => {
     /* at site/src/nature/land.stet:29:5 */let x3 = sea.d;
     /* at site/src/nature/land.stet:29:5 */const x4 = -x3.a[ /* at site/src/nature/land.stet:29:5 */$ix(cell, x3.length, "site/src/nature/land.stet:29" /* is a guard */)];
     /* at site/src/nature/land.stet:30:5 */x3 = self.p;
     /* at site/src/nature/land.stet:30:5 */cell < x3.length ||  /* at site/src/nature/land.stet:30:5 */$stop($kindIndex, "site/src/nature/land.stet:30" /* is a guard */);
     /* at site/src/nature/land.stet:30:5 */x3.a[cell] = Math.fround(x3.a[cell] + (x4 > 0.800000011920929 ? Math.fround(Math.fround(1 - x3.a[cell]) / Math.fround(25 + x4)) : Math.fround(x3.a[cell] * -0.15000000596046448)));
     /* at site/src/nature/land.stet:36:5 */if (x4 > 0 &&  /* at site/src/nature/land.stet:36:23 */column_Column_bedrock$7bg042pux(bed.c[cell] ??  /* at site/src/nature/land.stet:36:1 */$noItem("site/src/nature/land.stet:36" /* is a guard */)) === 0 /* basalt */)  /* at site/src/nature/land.stet:37:7 */land_Land_run_off$2xdt3upq4(self, bed, sea, cell, Math.fround(x2.a[ /* at site/src/nature/land.stet:37:7 */$ix(cell, x2.length, "site/src/nature/land.stet:37" /* is a guard */)] + 1));
  });
};
// Declares ./site/src/nature/land.Land.run_off
const land_Land_run_off$2xdt3upq4 =  /* at site/src/nature/land.stet:43:1 run_off */(self, bed, sea, cell, water) => {
   /* at site/src/nature/land.stet:44:19 */const x = sea.d;
   /* at site/src/nature/land.stet:44:19 */const x2 =  /* at site/src/nature/land.stet:44:19 */land_steepest_way_down$97maqwkye(x, cell);
   /* at site/src/nature/land.stet:44:3 */const x3 = x2[0];
   /* at site/src/nature/land.stet:44:3 */const x4 = x2[1];
   /* at site/src/nature/land.stet:45:3 */if (x3 !== cell) {
     /* at site/src/nature/land.stet:46:3 */seabed_Seabed_quarry$ji1ob8ocv(bed, cell,  /* at site/src/nature/land.stet:46:20 */grid_millimeters$g1c7kwoam(Math.fround(Math.fround(0.0005000000237487257 * Math.fround(Math.fround(Math.sqrt(water)) - 1)) * Math.min(x4, -x.a[ /* at site/src/nature/land.stet:46:20 */$ix(cell, x.length, "site/src/nature/land.stet:46" /* is a guard */)]))));
     /* at site/src/nature/land.stet:47:3 */if (x.a[ /* at site/src/nature/land.stet:47:3 */$ix(x3, x.length, "site/src/nature/land.stet:47" /* is a guard */)] > 0) {
       /* at site/src/nature/land.stet:48:5 */ebb_Ebb_muddy$lo0rfz6a6(sea.e, x3, Math.fround(water / Math.fround(water + 250)));
    } else {
       /* at site/src/nature/land.stet:50:5 */const x5 = self.s;
       /* at site/src/nature/land.stet:50:5 */const x6 = Math.fround(x5.a[ /* at site/src/nature/land.stet:50:5 */$ix(x3, x5.length, "site/src/nature/land.stet:50" /* is a guard */)] + water);
       /* at site/src/nature/land.stet:50:5 */x5.a[x3] = x6;
    }
  }
};
// Declares ./site/src/nature/land.steepest_way_down
const land_steepest_way_down$97maqwkye =  /* at site/src/nature/land.stet:57:1 steepest_way_down */(depths, cell) => {
   /* at site/src/nature/land.stet:57:1 */const length = depths.length;
   /* at site/src/nature/land.stet:57:1 */const a = depths.a;
   /* at site/src/nature/land.stet:60:3 */let x = cell;
   /* at site/src/nature/land.stet:60:3 */let x2 = 0;
   /* at site/src/nature/land.stet:60:3 */for (let x3 = 0; x3 < 8; x3++) {
     /* at site/src/nature/land.stet:61:12 */const x4 = cell + waysOut$cz1m38fx3[x3];
     /* at site/src/nature/land.stet:61:5 */const x5 = Math.fround(Math.fround(a[ /* at site/src/nature/land.stet:61:12 */$ix(x4, length, "site/src/nature/land.stet:61" /* is a guard */)] - a[ /* at site/src/nature/land.stet:61:12 */$ix(cell, length, "site/src/nature/land.stet:61" /* is a guard */)]) * (x3 < 4 ? 1 : 0.7071067690849304));
     /* at site/src/nature/land.stet:62:5 */if (x2 < x5) {
       /* at site/src/nature/land.stet:57:1 */x = x4;
       /* at site/src/nature/land.stet:57:1 */x2 = x5;
    }
  }
   /* at site/src/nature/land.stet:65:3 */x < 25600 ||  /* at site/src/nature/land.stet:65:3 */$stop($kindWhere, "site/src/nature/land.stet:65" + " (not a valid Cell)" /* is a guard */);
   /* at site/src/nature/land.stet:65:3 */return [x, x2];
};
// Declares ./site/src/nature/patchwork.Patchwork.new
const patchwork_Patchwork_new$e47r6qsrv =  /* at site/src/nature/patchwork.stet:9:1 new */(seed, size, centuries) => {
  const x = Math.imul(($low32(seed) | 0) + 1, -1640531535);
  const x2 = Math.imul(x ^ (x >>> 15), 739982445);
  const x3 = Math.imul(x2 ^ (x2 >>> 12), 695872825);
  const x4 = Math.imul(($low32( /* at site/src/nature/patchwork.stet:10:56 */$add(seed, 1, "site/src/nature/patchwork.stet:10" /* is a guard */)) | 0) + 1, -1640531535);
  const x5 = Math.imul(x4 ^ (x4 >>> 15), 739982445);
  const x6 = Math.imul(x5 ^ (x5 >>> 12), 695872825);
   /* at site/src/nature/patchwork.stet:10:7 */const x7 = { v:  /* at site/src/nature/patchwork.stet:7:38 */grid_empty_field$o21cvwq65(), o: { x: Math.fround(Math.fround(Math.fround((x3 ^ (x3 >>> 15)) >>> 8) * 5.960464477539063e-8) * 500), y: Math.fround(Math.fround(Math.fround((x6 ^ (x6 >>> 15)) >>> 8) * 5.960464477539063e-8) * 500) }, s: size, c: centuries };
   /* at site/src/nature/patchwork.stet:11:3 */for (let x8 = 0; x8 < 160; x8++)  /* at site/src/nature/patchwork.stet:11:24 */patchwork_Patchwork_renew$cpj6ek9ld(x7, x8, 0);
   /* at site/src/nature/patchwork.stet:12:3 */return x7;
};
// Declares ./site/src/nature/patchwork.Patchwork.at
const patchwork_Patchwork_at$9ow5d3w9y =  /* at site/src/nature/patchwork.stet:15:1 at */(self, cell) => {
   /* at site/src/nature/patchwork.stet:15:48 */const x = self.v;
   /* at site/src/nature/patchwork.stet:15:48 */return x.a[ /* at site/src/nature/patchwork.stet:15:48 */$ix(cell, x.length, "site/src/nature/patchwork.stet:15" /* is a guard */)];
};
// Declares ./site/src/nature/patchwork.Patchwork.creep
const patchwork_Patchwork_creep$i7b0q7amz =  /* at site/src/nature/patchwork.stet:18:1 creep */(self, century) =>  /* at site/src/nature/patchwork.stet:18:52 */patchwork_Patchwork_renew$cpj6ek9ld(self, typeof century == "number" ? century % 160 : $remX(century, 160), century);
// Declares ./site/src/nature/patchwork.Patchwork.renew
const patchwork_Patchwork_renew$cpj6ek9ld =  /* at site/src/nature/patchwork.stet:20:1 renew */(self, row, century) => {
  let $1, $2, $3;
   /* at site/src/nature/patchwork.stet:21:11 */const x = self.o;
  const x2 = Math.fround(x.x + Math.fround( /* at site/src/nature/patchwork.stet:21:21 */$f32(century) / self.c));
  const x3 = Math.fround(x.y + 0);
   /* at site/src/nature/patchwork.stet:22:3 */let x4 = typeof row == "number" && (($1 = row * 160) === ($1 | 0) || $1 <= $MAX) ? $1 :  /* at site/src/nature/patchwork.stet:22:1 */$mul(row, 160, "site/src/nature/patchwork.stet:22" /* is a guard */);
   /* at site/src/nature/patchwork.stet:22:3 */const x5 = typeof row == "number" && (($2 = row + 1) === ($2 | 0) || $2 <= $MAX) && (($3 = $2 * 160) === ($3 | 0) || $3 <= $MAX) ? $3 :  /* at site/src/nature/patchwork.stet:22:1 */$mul($addX(row, 1), 160, "site/src/nature/patchwork.stet:22" /* is a guard */);
   /* at site/src/nature/patchwork.stet:22:3 */const x6 = self.v;
   /* at site/src/nature/patchwork.stet:22:3 */for (; x4 < x5; x4++) {
     /* at site/src/nature/patchwork.stet:23:5 */x4 < x6.length ||  /* at site/src/nature/patchwork.stet:23:5 */$stop($kindIndex, "site/src/nature/patchwork.stet:23" /* is a guard */);
     /* at site/src/nature/patchwork.stet:23:27 */x4 < 25600 ||  /* at site/src/nature/patchwork.stet:23:27 */$stop($kindWhere, "site/src/nature/patchwork.stet:23" + " (not a valid Cell)" /* is a guard */);
     /* at site/src/nature/patchwork.stet:23:27 */const x7 =  /* at site/src/nature/patchwork.stet:23:27 */grid_place_of$jqabguyes(x4);
    const x8 = x7.x;
    const x9 = x7.y;
     /* at site/src/nature/patchwork.stet:23:27 */const x10 = self.s;
    const x11 = Math.fround(Math.fround(Math.fround(Math.fround(x8 * 0.800000011920929) + Math.fround(-x9 * 0.6000000238418579)) / x10) + x2);
    const x12 = Math.fround(Math.fround(Math.fround(Math.fround(x9 * 0.800000011920929) + Math.fround(x8 * 0.6000000238418579)) / x10) + x3);
    const x13 = Math.floor(x11);
    const x14 = Math.floor(x12);
    const x15 = (((x13 > -16777216 ? (x13 < 16777216 ? x13 | 0 : 16777216) : -16777216) | 0) + Math.imul(x14 > -16777216 ? (x14 < 16777216 ? x14 | 0 : 16777216) : -16777216, 1664525)) | 0;
    const x16 = Math.fround(Math.fround(Math.fround(x11 - x13) - 0) * 1);
    const x17 = x16 > 0 ? x16 : 0;
    const x18 = x17 > 1 ? 1 : x17;
    const x19 = Math.fround(Math.fround(x18 * x18) * Math.fround(3 - Math.fround(2 * x18)));
    const x20 = Math.fround(Math.fround(Math.fround(x12 - x14) - 0) * 1);
    const x21 = x20 > 0 ? x20 : 0;
    const x22 = x21 > 1 ? 1 : x21;
    const x23 = Math.fround(Math.fround(x22 * x22) * Math.fround(3 - Math.fround(2 * x22)));
    const x24 = (x15 + 1) | 0;
    const x25 = Math.imul(x24, -1640531535);
    const x26 = Math.imul(x25 ^ (x25 >>> 15), 739982445);
    const x27 = Math.imul(x26 ^ (x26 >>> 12), 695872825);
    const x28 = Math.fround(Math.fround((x27 ^ (x27 >>> 15)) >>> 8) * 5.960464477539063e-8);
    const x29 = Math.imul(x24 + 1, -1640531535);
    const x30 = Math.imul(x29 ^ (x29 >>> 15), 739982445);
    const x31 = Math.imul(x30 ^ (x30 >>> 12), 695872825);
    const x32 = Math.fround(x28 + Math.fround(Math.fround(Math.fround(Math.fround((x31 ^ (x31 >>> 15)) >>> 8) * 5.960464477539063e-8) - x28) * x19));
    const x33 = (((x15 + 1664525) | 0) + 1) | 0;
    const x34 = Math.imul(x33, -1640531535);
    const x35 = Math.imul(x34 ^ (x34 >>> 15), 739982445);
    const x36 = Math.imul(x35 ^ (x35 >>> 12), 695872825);
    const x37 = Math.fround(Math.fround((x36 ^ (x36 >>> 15)) >>> 8) * 5.960464477539063e-8);
    const x38 = Math.imul(x33 + 1, -1640531535);
    const x39 = Math.imul(x38 ^ (x38 >>> 15), 739982445);
    const x40 = Math.imul(x39 ^ (x39 >>> 12), 695872825);
     /* at site/src/nature/patchwork.stet:23:5 */x6.a[x4] = Math.fround(x32 + Math.fround(Math.fround(Math.fround(x37 + Math.fround(Math.fround(Math.fround(Math.fround((x40 ^ (x40 >>> 15)) >>> 8) * 5.960464477539063e-8) - x37) * x19)) - x32) * x23));
  }
};
// Declares ./site/src/nature/sea.Sea.new
const sea_Sea_new$aa32r0kqo =  /* at site/src/nature/sea.stet:10:1 new */(bed, swell) => {
   /* at site/src/nature/sea.stet:11:12 */const x =  /* at site/src/nature/sea.stet:11:12 */List_filledBy$8mhky6cyp(25600, cell =>  /* at site/src/nature/sea.stet:11:52 */grid_meters$6ac8c59xy( /* at site/src/nature/sea.stet:11:59 */seabed_Seabed_depth$2kaohtk7v(bed, cell)));
   /* at site/src/nature/sea.stet:12:3 */return { d: x, w:  /* at site/src/nature/sea.stet:12:24 */waves_Waves_new$96gmn5nwi(swell, x), e:  /* at site/src/nature/sea.stet:12:51 */ebb_Ebb_new$f7g7r0dc() };
};
// Declares ./site/src/nature/sea.Sea.step
const sea_Sea_step$912m42d1i =  /* at site/src/nature/sea.stet:15:1 step */(self, swell) => {
   /* at site/src/nature/sea.stet:16:3 */waves_Waves_step$des2oybk0(self.w, swell, self.d);
   /* at site/src/nature/sea.stet:17:3 */ebb_Ebb_step$fiqp7jg6h(self.e, self.d, self.w.e);
};
// Declares ./site/src/nature/sea.Sea.sound
const sea_Sea_sound$eoxg7zqqw =  /* at site/src/nature/sea.stet:20:1 sound */(self, bed) => {
   /* at site/src/nature/sea.stet:20:1 */const x = self.d;
   /* at site/src/nature/sea.stet:21:3 */for (let x2 = 0; x2 < 25600; x2++) {
     /* at site/src/nature/sea.stet:21:36 */x2 < x.length ||  /* at site/src/nature/sea.stet:21:36 */$stop($kindIndex, "site/src/nature/sea.stet:21" /* is a guard */);
     /* at site/src/nature/sea.stet:21:52 */const x3 =  /* at site/src/nature/sea.stet:21:52 */grid_meters$6ac8c59xy( /* at site/src/nature/sea.stet:21:59 */seabed_Seabed_depth$2kaohtk7v(bed, x2));
     /* at site/src/nature/sea.stet:21:36 */x.a[x2] = x3;
  }
};
// Declares ./site/src/nature/slopes.step
const slopes_step$96a1sj58y =  /* at site/src/nature/slopes.stet:20:1 step */(bed, depths) =>  /* at site/src/nature/slopes.stet:21:3 */grid_each_cell$mxziutxul(cell => {
  let $1, $2, $3, $4;
   /* at site/src/nature/slopes.stet:22:8 */const x = bed.c[cell] ??  /* at site/src/nature/slopes.stet:22:1 */$noItem("site/src/nature/slopes.stet:22" /* is a guard */);
   /* at site/src/nature/slopes.stet:22:5 */if ( /* at site/src/nature/slopes.stet:22:8 */column_Column_top$2egtrwq0l(x) !== x.f) {
     /* at site/src/nature/slopes.stet:25:5 */slopes_slump$bkqxkgsyg(bed, cell, cell + neighbors$f3b01dnp6[($1 = bed.e, $2 = (cell / 160) | 0, typeof $1 == "number" && (($3 = $1 + cell) === ($3 | 0) || $3 <= $MAX) && (($4 = $3 + $2) === ($4 | 0) || $4 <= $MAX) ? $4 | 0 : Number(BigInt.asIntN(32, BigInt($1) /* is a BigInt */ + BigInt(cell) /* is a BigInt */ + BigInt($2) /* is a BigInt */) /* is a BigInt */)) & 3]);
     /* at site/src/nature/slopes.stet:26:5 */slopes_drift$5a9q23xd2(bed, cell, depths);
     /* at site/src/nature/slopes.stet:27:5 */slopes_harden$hz6xfuqfw(bed, cell, depths.a[ /* at site/src/nature/slopes.stet:27:5 */$ix(cell, depths.length, "site/src/nature/slopes.stet:27" /* is a guard */)]);
  }
});
// Declares ./site/src/nature/slopes.slump
const slopes_slump$bkqxkgsyg =  /* at site/src/nature/slopes.stet:31:1 slump */(bed, from, to) => {
  let $1, $2, $3;
   /* at site/src/nature/slopes.stet:32:3 */const x = ($1 =  /* at site/src/nature/slopes.stet:32:10 */seabed_Seabed_depth$2kaohtk7v(bed, to), $2 =  /* at site/src/nature/slopes.stet:32:26 */seabed_Seabed_depth$2kaohtk7v(bed, from), typeof $1 == "number" && typeof $2 == "number" && (($3 = $1 - $2) === ($3 | 0) || $3 <= $MAX && $3 >= -$MAX) ? $3 :  /* at site/src/nature/slopes.stet:32:1 */$sub($1, $2, "site/src/nature/slopes.stet:32" /* is a guard */));
   /* at site/src/nature/slopes.stet:33:3 */const x2 =  /* at site/src/nature/slopes.stet:33:19 */seabed_Seabed_depth$2kaohtk7v(bed, from) < 0 ? 1500 : 5000;
   /* at site/src/nature/slopes.stet:34:3 */if (x > 85000) {
     /* at site/src/nature/slopes.stet:34:29 */const x3 = typeof x == "number" ? Math.floor((x - 85000) / 8) : $num((BigInt(x) /* is a BigInt */ - 85000n /* is a BigInt */) >> 3n /* is a BigInt */);
     /* at site/src/nature/slopes.stet:34:29 */typeof x3 == "number" || x3 <= 72057594037927936n ||  /* at site/src/nature/slopes.stet:34:29 */$stop($kindWhere, "site/src/nature/slopes.stet:34" + " (not a valid Size)" /* is a guard */);
     /* at site/src/nature/slopes.stet:34:29 */seabed_Seabed_shatter$jn08ztoig(bed, from, x3);
  }
   /* at site/src/nature/slopes.stet:35:3 */if (x > 30000) {
     /* at site/src/nature/slopes.stet:36:5 */const x4 = typeof x == "number" ? Math.floor((x - 30000) / 4) : $num((BigInt(x) /* is a BigInt */ - 30000n /* is a BigInt */) >> 2n /* is a BigInt */);
     /* at site/src/nature/slopes.stet:36:5 */typeof x4 == "number" || x4 <= 72057594037927936n ||  /* at site/src/nature/slopes.stet:36:5 */$stop($kindWhere, "site/src/nature/slopes.stet:36" + " (not a valid Size)" /* is a guard */);
     /* at site/src/nature/slopes.stet:36:5 */slopes_slide$ef0xsywrw(bed, 0 /* rubble */, from, to, x4);
  }
   /* at site/src/nature/slopes.stet:39:3 */if (x2 < x) {
     /* at site/src/nature/slopes.stet:39:26 */const x5 = typeof x == "number" ? Math.trunc((x - x2) / 4) + 0 : $num((BigInt(x) /* is a BigInt */ - BigInt(x2) /* is a BigInt */) / 4n /* is a BigInt */);
     /* at site/src/nature/slopes.stet:39:26 */x5 >= 0 && (typeof x5 == "number" || x5 <= 72057594037927936n) ||  /* at site/src/nature/slopes.stet:39:26 */$stop($kindWhere, "site/src/nature/slopes.stet:39" + " (not a valid Size)" /* is a guard */);
     /* at site/src/nature/slopes.stet:39:26 */slopes_slide$ef0xsywrw(bed, 1 /* sand */, from, to, x5);
  }
};
// Declares ./site/src/nature/slopes.drift
const slopes_drift$5a9q23xd2 =  /* at site/src/nature/slopes.stet:43:1 drift */(bed, from, depths) => {
  let $1, $2, $3;
   /* at site/src/nature/slopes.stet:43:1 */const length = depths.length;
   /* at site/src/nature/slopes.stet:43:1 */const a = depths.a;
   /* at site/src/nature/slopes.stet:44:3 */const x = depths.a[ /* at site/src/nature/slopes.stet:44:3 */$ix(from, depths.length, "site/src/nature/slopes.stet:44" /* is a guard */)];
   /* at site/src/nature/slopes.stet:45:3 */if (!(x < 3) && (bed.c[from] ??  /* at site/src/nature/slopes.stet:45:1 */$noItem("site/src/nature/slopes.stet:45" /* is a guard */)).s >= 100) {
    const x2 = Math.imul((($1 = bed.e, typeof $1 == "number" && (($2 = (0 - $1) * 25600) === ($2 | 0) || $2 >= -$MAX) && (($3 = $2 - from) === ($3 | 0) || $3 >= -$MAX) ? $3 | 0 : $low32( /* at site/src/nature/slopes.stet:46:1 */$sub( /* at site/src/nature/slopes.stet:46:1 */$mul($subX(0, $1), 25600, "site/src/nature/slopes.stet:46" /* is a guard */), from, "site/src/nature/slopes.stet:46" /* is a guard */))) | 0) + 1, -1640531535);
    const x3 = Math.imul(x2 ^ (x2 >>> 15), 739982445);
    const x4 = Math.imul(x3 ^ (x3 >>> 12), 695872825);
     /* at site/src/nature/slopes.stet:46:13 */const x5 = Math.fround(Math.fround(Math.fround((x4 ^ (x4 >>> 15)) >>> 8) * 5.960464477539063e-8) * 6.2831854820251465);
    const x6 = prelude_F32_cos$mmifiwl02(x5);
    const x7 = prelude_F32_sin$o4i8wa5gz(x5);
     /* at site/src/nature/slopes.stet:48:3 */let x8 = from;
     /* at site/src/nature/slopes.stet:48:3 */let x9 = 1;
     /* at site/src/nature/slopes.stet:48:3 */let x10;
     /* at site/src/nature/slopes.stet:48:3 */for (;;) {
       /* at site/src/nature/slopes.stet:48:3 */if (x9 > 8) {
         /* at site/src/nature/slopes.stet:43:1 */x10 = x8;
         /* at site/src/nature/slopes.stet:43:1 */break;
      }
       /* at site/src/nature/slopes.stet:49:25 */const x11 =  /* at site/src/nature/slopes.stet:49:25 */grid_place_of$jqabguyes(from);
       /* at site/src/nature/slopes.stet:49:47 */const x12 = Math.fround(x9);
       /* at site/src/nature/slopes.stet:49:12 */const x13 =  /* at site/src/nature/slopes.stet:49:12 */grid_cell_at$k8jrf8acu({ x: Math.fround(x11.x + Math.fround(x6 * x12)), y: Math.fround(x11.y + Math.fround(x7 * x12)) });
       /* at site/src/nature/slopes.stet:50:5 */if (a[ /* at site/src/nature/slopes.stet:50:5 */$ix(x13, length, "site/src/nature/slopes.stet:50" /* is a guard */)] < x) {
         /* at site/src/nature/slopes.stet:43:1 */x10 = x8;
         /* at site/src/nature/slopes.stet:43:1 */break;
      }
       /* at site/src/nature/slopes.stet:48:3 */if (x9 >= 8) {
         /* at site/src/nature/slopes.stet:43:1 */x10 = x13;
         /* at site/src/nature/slopes.stet:43:1 */break;
      }
       /* at site/src/nature/slopes.stet:48:3 */x9++;
       /* at site/src/nature/slopes.stet:48:3 */x8 = x13;
    }
    const x14 = Math.fround(Math.fround(x - 0) / 12);
    const x15 = x14 > 0 ? x14 : 0;
    const x16 = x15 > 1 ? 1 : x15;
     /* at site/src/nature/slopes.stet:55:3 */slopes_slide$ef0xsywrw(bed, 1 /* sand */, from, x10,  /* at site/src/nature/slopes.stet:55:36 */grid_millimeters$g1c7kwoam(Math.fround(Math.fround(Math.min(Math.fround(depths.a[x10] - x), 20) * 0.01600000075995922) * Math.fround(Math.fround(x16 * x16) * Math.fround(3 - Math.fround(2 * x16))))));
  }
};
// Declares ./site/src/nature/slopes.slide
const slopes_slide$ef0xsywrw =  /* at site/src/nature/slopes.stet:59:1 slide */(bed, sediment, from, to, amount) => {
   /* at site/src/nature/slopes.stet:60:6 */if ( /* at site/src/nature/slopes.stet:60:6 */grid_is_in_the_deep$j340t62xv(to)) {
     /* at site/src/nature/slopes.stet:61:5 */seabed_Seabed_spill$gu79y2re4(bed, sediment, from, amount);
  } else {
     /* at site/src/nature/slopes.stet:63:5 */seabed_Seabed_carry$ajltznz4e(bed, sediment, from, to, amount);
  }
};
// Declares ./site/src/nature/slopes.harden
const slopes_harden$hz6xfuqfw =  /* at site/src/nature/slopes.stet:69:1 harden */(bed, cell, depth) => {
   /* at site/src/nature/slopes.stet:70:3 */if ((depth > 12 ? 1500 : 5000) < (bed.c[cell] ??  /* at site/src/nature/slopes.stet:70:1 */$noItem("site/src/nature/slopes.stet:70" /* is a guard */)).s)  /* at site/src/nature/slopes.stet:71:5 */seabed_Seabed_cement$965sc98cp(bed, 1 /* sand */, cell, 1500);
   /* at site/src/nature/slopes.stet:74:3 */if (bed.c[cell].u > 2500)  /* at site/src/nature/slopes.stet:74:40 */seabed_Seabed_cement$965sc98cp(bed, 0 /* rubble */, cell, 2000);
};
// Declares ./site/src/nature/surf.Surf.new
const surf_Surf_new$jzjltup9s =  /* at site/src/nature/surf.stet:22:1 new */seed => {
   /* at site/src/nature/surf.stet:22:56 */const x =  /* at site/src/nature/surf.stet:22:56 */patchwork_Patchwork_new$e47r6qsrv(seed + 30, 5.5, 2500);
   /* at site/src/nature/surf.stet:22:38 */return { c:  /* at site/src/nature/surf.stet:20:35 */grid_empty_field$o21cvwq65(), f: x };
};
// Declares ./site/src/nature/surf.Surf.step
const surf_Surf_step$4o666na7u =  /* at site/src/nature/surf.stet:24:1 step */(self, bed, sea, cover) => {
   /* at site/src/nature/surf.stet:25:3 */patchwork_Patchwork_creep$i7b0q7amz(self.f, bed.e);
   /* at site/src/nature/surf.stet:26:3 */grid_each_cell$i249l6uuv(cell => {
     /* at site/src/nature/surf.stet:26:28 */const x = self.c;
     /* at site/src/nature/surf.stet:26:28 */cell < x.length ||  /* at site/src/nature/surf.stet:26:28 */$stop($kindIndex, "site/src/nature/surf.stet:26" /* is a guard */);
     /* at site/src/nature/surf.stet:26:46 */const x2 =  /* at site/src/nature/surf.stet:26:46 */surf_Surf_ceiling$ih2fdeg90(self, cell, sea);
     /* at site/src/nature/surf.stet:26:28 */x.a[cell] = x2;
  });
   /* at site/src/nature/surf.stet:27:3 */grid_each_cell$kv2dd6udt(cell => {
     /* at site/src/nature/surf.stet:28:8 */const x = sea.d;
     /* at site/src/nature/surf.stet:28:8 */const x2 = x.a[ /* at site/src/nature/surf.stet:28:8 */$ix(cell, x.length, "site/src/nature/surf.stet:28" /* is a guard */)];
     /* at site/src/nature/surf.stet:28:5 */if (x2 > -30 && x2 < 60) {
       /* at site/src/nature/surf.stet:29:7 */surf_pound$3mhvattgl(bed, cell, sea, cover.a[ /* at site/src/nature/surf.stet:29:7 */$ix(cell, cover.length, "site/src/nature/surf.stet:29" /* is a guard */)]);
       /* at site/src/nature/surf.stet:30:7 */surf_Surf_wash$jo2tbivng(self, bed, cell, sea);
    }
  });
};
// Declares ./site/src/nature/surf.Surf.ceiling
const surf_Surf_ceiling$ih2fdeg90 =  /* at site/src/nature/surf.stet:37:1 ceiling */(self, cell, sea) => {
   /* at site/src/nature/surf.stet:38:3 */const x = sea.w.e;
   /* at site/src/nature/surf.stet:38:3 */const x2 = x.a[ /* at site/src/nature/surf.stet:38:3 */$ix(cell, x.length, "site/src/nature/surf.stet:38" /* is a guard */)];
  const x3 = Math.fround(Math.fround(x2 - 0.16500000655651093) / -0.07500000298023224);
  const x4 = x3 > 0 ? x3 : 0;
  const x5 = x4 > 1 ? 1 : x4;
  const x6 = Math.fround(Math.fround(x2 - 0.014999999664723873) / 0.044999998062849045);
  const x7 = x6 > 0 ? x6 : 0;
  const x8 = x7 > 1 ? 1 : x7;
   /* at site/src/nature/surf.stet:40:59 */const x9 = self.f;
  const x10 = Math.fround(Math.fround( /* at site/src/nature/surf.stet:40:59 */patchwork_Patchwork_at$9ow5d3w9y(x9, cell) - 0.27000001072883606) / 0.33000001311302185);
  const x11 = x10 > 0 ? x10 : 0;
  const x12 = x11 > 1 ? 1 : x11;
   /* at site/src/nature/surf.stet:40:3 */const x13 = Math.fround(Math.fround(6.5 * Math.fround(Math.fround(Math.fround(x5 * x5) * Math.fround(3 - Math.fround(2 * x5))) * Math.fround(Math.fround(x8 * x8) * Math.fround(3 - Math.fround(2 * x8))))) * Math.fround(Math.fround(x12 * x12) * Math.fround(3 - Math.fround(2 * x12))));
  const x14 = Math.fround(Math.fround(x2 - 0.14000000059604645) / 0.1900000125169754);
  const x15 = x14 > 0 ? x14 : 0;
  const x16 = x15 > 1 ? 1 : x15;
   /* at site/src/nature/surf.stet:41:54 */const x17 = sea.e.c;
  const x18 = Math.fround(Math.fround(x17.a[ /* at site/src/nature/surf.stet:41:54 */$ix(cell, x17.length, "site/src/nature/surf.stet:41" /* is a guard */)] - 0.10000000149011612) / 0.4000000059604645);
  const x19 = x18 > 0 ? x18 : 0;
  const x20 = x19 > 1 ? 1 : x19;
   /* at site/src/nature/surf.stet:42:14 */const x21 = Math.fround(2 + Math.fround(4 *  /* at site/src/nature/surf.stet:42:23 */patchwork_Patchwork_at$9ow5d3w9y(x9, cell)));
  const x22 = Math.fround(Math.fround(x2 - 0.03500000014901161) / -0.030000001192092896);
  const x23 = x22 > 0 ? x22 : 0;
  const x24 = x23 > 1 ? 1 : x23;
   /* at site/src/nature/surf.stet:43:3 */return Math.fround(Math.fround(Math.fround(x13 - Math.fround(Math.fround(25 * Math.fround(Math.fround(x16 * x16) * Math.fround(3 - Math.fround(2 * x16)))) + Math.fround(15 * Math.fround(Math.fround(x20 * x20) * Math.fround(3 - Math.fround(2 * x20)))))) - Math.fround(x21 * Math.fround(Math.fround(x24 * x24) * Math.fround(3 - Math.fround(2 * x24))))) - 2);
};
// Declares ./site/src/nature/surf.pound
const surf_pound$3mhvattgl =  /* at site/src/nature/surf.stet:48:1 pound */(bed, cell, sea, cover) => {
  let $1;
   /* at site/src/nature/surf.stet:49:3 */const x = sea.d;
   /* at site/src/nature/surf.stet:49:3 */const x2 = x.a[ /* at site/src/nature/surf.stet:49:3 */$ix(cell, x.length, "site/src/nature/surf.stet:49" /* is a guard */)];
   /* at site/src/nature/surf.stet:49:3 */const x3 = bed.c[cell] ??  /* at site/src/nature/surf.stet:49:1 */$noItem("site/src/nature/surf.stet:49" /* is a guard */);
   /* at site/src/nature/surf.stet:49:3 */const x4 = x3.u;
   /* at site/src/nature/surf.stet:49:3 */const x5 = x3.s;
   /* at site/src/nature/surf.stet:50:10 */const x6 = sea.w.e;
   /* at site/src/nature/surf.stet:50:3 */const x7 = Math.fround(x6.a[ /* at site/src/nature/surf.stet:50:10 */$ix(cell, x6.length, "site/src/nature/surf.stet:50" /* is a guard */)] *  /* at site/src/nature/surf.stet:50:35 */waves_shoaling$520majipy(x2));
   /* at site/src/nature/surf.stet:51:3 */const x8 = Math.fround(Math.fround(0.949999988079071 * cover) * Math.fround(0.25 + Math.fround(0.8500000238418579 *  /* at site/src/nature/surf.stet:51:59 */waves_shoaling$520majipy(x2))));
   /* at site/src/nature/surf.stet:52:20 */const x9 = sea.e.c;
  const x10 = Math.fround(Math.fround(x9.a[ /* at site/src/nature/surf.stet:52:20 */$ix(cell, x9.length, "site/src/nature/surf.stet:52" /* is a guard */)] - 0.5) * 1);
  const x11 = x10 > 0 ? x10 : 0;
  const x12 = x11 > 1 ? 1 : x11;
  const x13 = Math.fround(Math.fround(x2 - 25) / -15);
  const x14 = x13 > 0 ? x13 : 0;
  const x15 = x14 > 1 ? 1 : x14;
   /* at site/src/nature/surf.stet:53:14 */const x16 = Math.fround(1 - Math.fround( /* at site/src/nature/surf.stet:53:27 */grid_meters$6ac8c59xy(typeof x4 == "number" && typeof x5 == "number" && (($1 = x4 + x5) === ($1 | 0) || $1 <= $MAX) ? $1 : $addX(x4, x5)) / 1.5));
  const x17 = x16 > 0 ? x16 : 0;
   /* at site/src/nature/surf.stet:54:3 */seabed_Seabed_shatter$jn08ztoig(bed, cell,  /* at site/src/nature/surf.stet:54:21 */grid_millimeters$g1c7kwoam(Math.fround(Math.fround(Math.fround(x8 + Math.fround(Math.fround(0.15000000596046448 * Math.fround(Math.fround(x12 * x12) * Math.fround(3 - Math.fround(2 * x12)))) * Math.fround(Math.fround(x15 * x15) * Math.fround(3 - Math.fround(2 * x15))))) + Math.fround(0.05999999865889549 * x7)) * (x17 > 1 ? 1 : x17))));
   /* at site/src/nature/surf.stet:55:3 */seabed_Seabed_grind$ix682p7jz(bed, cell,  /* at site/src/nature/surf.stet:55:19 */grid_millimeters$g1c7kwoam(Math.fround( /* at site/src/nature/surf.stet:55:31 */grid_meters$6ac8c59xy(bed.c[cell].u) * Math.fround(0.09000000357627869 + Math.fround(0.30000001192092896 * x7)))));
};
// Declares ./site/src/nature/surf.Surf.wash
const surf_Surf_wash$jo2tbivng =  /* at site/src/nature/surf.stet:59:1 wash */(self, bed, cell, sea) => {
  let $1, $2, $3, $4, $5, $6;
   /* at site/src/nature/surf.stet:60:3 */const x = - /* at site/src/nature/surf.stet:60:13 */grid_meters$6ac8c59xy( /* at site/src/nature/surf.stet:60:20 */seabed_Seabed_depth$2kaohtk7v(bed, cell));
   /* at site/src/nature/surf.stet:60:3 */const x2 = self.c;
   /* at site/src/nature/surf.stet:60:3 */const x3 = Math.fround(x - x2.a[ /* at site/src/nature/surf.stet:60:3 */$ix(cell, x2.length, "site/src/nature/surf.stet:60" /* is a guard */)]);
   /* at site/src/nature/surf.stet:61:3 */if (!(x3 <= 0)) {
     /* at site/src/nature/surf.stet:61:3 */const x4 = bed.c[cell];
     /* at site/src/nature/surf.stet:61:3 */if (($1 = x4.u, $2 = x4.s, typeof $1 == "number" && typeof $2 == "number" && (($3 = $1 + $2) === ($3 | 0) || $3 <= $MAX) ? $3 : $addX($1, $2)) !== 0) {
       /* at site/src/nature/surf.stet:62:10 */const x5 =  /* at site/src/nature/surf.stet:62:10 */surf_Surf_resting_place$2wa8suna3(self, bed, cell, sea.w.e);
       /* at site/src/nature/surf.stet:62:10 */if (x5 === null)  /* at site/src/nature/surf.stet:62:59 */return;
       /* at site/src/nature/surf.stet:63:3 */seabed_Seabed_carry$ajltznz4e(bed, 1 /* sand */, cell, x5,  /* at site/src/nature/surf.stet:63:32 */grid_millimeters$g1c7kwoam(Math.min(Math.fround(x3 * 0.30000001192092896), 0.800000011920929)));
       /* at site/src/nature/surf.stet:64:3 */seabed_Seabed_carry$ajltznz4e(bed, 0 /* rubble */, cell, x5, ($4 =  /* at site/src/nature/surf.stet:64:38 */grid_millimeters$g1c7kwoam(Math.fround(x3 * 0.10000000149011612)), $5 = ($6 = bed.c[cell].u, typeof $6 == "number" ? ($6 === ($6 | 0) ? ($6 / 5) | 0 : Math.trunc($6 / 5)) : $divX($6, 5)), $4 < $5 ? $4 : $5));
    }
  }
};
// Declares ./site/src/nature/surf.Surf.resting_place
const surf_Surf_resting_place$2wa8suna3 =  /* at site/src/nature/surf.stet:68:1 resting_place */(self, bed, from, energy) => {
  let $1, $2, $3;
   /* at site/src/nature/surf.stet:68:1 */const length = energy.length;
   /* at site/src/nature/surf.stet:68:1 */const a = energy.a;
  const x = Math.imul((($1 = bed.e, typeof $1 == "number" && ($2 = $1 * 25600) <= $MAX && ($3 = $2 + from) <= $MAX ? $3 | 0 :  /* at site/src/nature/surf.stet:69:1 */$mulAddLow($1, 25600, from, "site/src/nature/surf.stet:69" /* is a guard */)) | 0) + 1, -1640531535);
  const x2 = Math.imul(x ^ (x >>> 15), 739982445);
  const x3 = Math.imul(x2 ^ (x2 >>> 12), 695872825);
   /* at site/src/nature/surf.stet:69:3 */const x4 = Math.fround(Math.fround(Math.fround(Math.fround((x3 ^ (x3 >>> 15)) >>> 8) * 5.960464477539063e-8) - 0.5) * 1.600000023841858);
   /* at site/src/nature/surf.stet:70:13 */const x5 =  /* at site/src/nature/surf.stet:70:13 */surf_toward_calm$fynxywije(energy, from);
  const x6 = prelude_F32_cos$mmifiwl02(x4);
  const x7 = prelude_F32_sin$o4i8wa5gz(x4);
  const x8 = x5.x;
  const x9 = x5.y;
  const x10 = Math.fround(Math.fround(x8 * x6) + Math.fround(-x9 * x7));
  const x11 = Math.fround(Math.fround(x9 * x6) + Math.fround(x8 * x7));
   /* at site/src/nature/surf.stet:71:3 */let x12 = 1;
   /* at site/src/nature/surf.stet:71:3 */L30: {
     /* at site/src/nature/surf.stet:71:3 */for (;;) {
       /* at site/src/nature/surf.stet:71:3 */if (x12 > 18)  /* at site/src/nature/surf.stet:78:3 */break L30;
       /* at site/src/nature/surf.stet:72:25 */const x13 =  /* at site/src/nature/surf.stet:72:25 */grid_place_of$jqabguyes(from);
       /* at site/src/nature/surf.stet:72:47 */const x14 = Math.fround(x12);
       /* at site/src/nature/surf.stet:72:12 */const x15 =  /* at site/src/nature/surf.stet:72:12 */grid_cell_at$k8jrf8acu({ x: Math.fround(x13.x + Math.fround(x10 * x14)), y: Math.fround(x13.y + Math.fround(x11 * x14)) });
       /* at site/src/nature/surf.stet:73:5 */const x16 = - /* at site/src/nature/surf.stet:73:15 */grid_meters$6ac8c59xy( /* at site/src/nature/surf.stet:73:22 */seabed_Seabed_depth$2kaohtk7v(bed, x15));
       /* at site/src/nature/surf.stet:74:8 */if (x16 > 9 ||  /* at site/src/nature/surf.stet:74:36 */grid_is_in_the_deep$j340t62xv(x15))  /* at site/src/nature/surf.stet:78:3 */break;
       /* at site/src/nature/surf.stet:75:5 */if (a[ /* at site/src/nature/surf.stet:75:5 */$ix(x15, length, "site/src/nature/surf.stet:75" /* is a guard */)] < 0.1899999976158142) {
         /* at site/src/nature/surf.stet:75:5 */const x17 = self.c;
         /* at site/src/nature/surf.stet:75:5 */if (x16 < Math.fround(x17.a[ /* at site/src/nature/surf.stet:75:5 */$ix(x15, x17.length, "site/src/nature/surf.stet:75" /* is a guard */)] - 0.15000000596046448))  /* at site/src/nature/surf.stet:75:77 */return x15;
      }
       /* at site/src/nature/surf.stet:71:3 */if (x12 >= 18)  /* at site/src/nature/surf.stet:78:3 */break L30;
       /* at site/src/nature/surf.stet:71:3 */x12++;
    }
     /* at site/src/nature/surf.stet:74:64 */return null;
  }
   /* at site/src/nature/surf.stet:78:3 */return null;
};
// Declares ./site/src/nature/surf.toward_calm
const surf_toward_calm$fynxywije =  /* at site/src/nature/surf.stet:81:1 toward_calm */(energy, cell) => {
   /* at site/src/nature/surf.stet:82:3 */const x = Math.fround(energy.a[ /* at site/src/nature/surf.stet:82:3 */$ix(cell - 1, energy.length, "site/src/nature/surf.stet:82" /* is a guard */)] - energy.a[ /* at site/src/nature/surf.stet:82:3 */$ix(cell + 1, energy.length, "site/src/nature/surf.stet:82" /* is a guard */)]);
   /* at site/src/nature/surf.stet:82:3 */const x2 = Math.fround(energy.a[ /* at site/src/nature/surf.stet:82:3 */$ix(cell - 160, energy.length, "site/src/nature/surf.stet:82" /* is a guard */)] - energy.a[ /* at site/src/nature/surf.stet:82:3 */$ix(cell + 160, energy.length, "site/src/nature/surf.stet:82" /* is a guard */)]);
  const x3 = Math.fround(1 / Math.fround(Math.sqrt(Math.fround(Math.fround(x * x) + Math.fround(x2 * x2)))));
  return x3 !== 0 && prelude_F32_is_finite$kijymyk6i(x3) ? { x: Math.fround(x * x3), y: Math.fround(x2 * x3) } : { x: 0, y: 0 };
};
// Declares ./site/src/nature/volcano.floors
const volcano_floors$i61wz519m =  /* at site/src/nature/volcano.stet:10:1 floors */seed =>  /* at site/src/nature/volcano.stet:11:3 */List_filledBy$dcg7c6t19(25600, cell =>  /* at site/src/nature/volcano.stet:13:13 */$clamp64(Math.fround( /* at site/src/nature/volcano.stet:13:14 */volcano_height_at$5xq0olupr( /* at site/src/nature/volcano.stet:13:24 */grid_place_of$jqabguyes(cell), seed) * 1000)));
// Declares ./site/src/nature/volcano.height_at
const volcano_height_at$5xq0olupr =  /* at site/src/nature/volcano.stet:17:1 height_at */(place, seed) => {
  const x = Math.imul((seed | 0) + 1, -1640531535);
  const x2 = Math.imul(x ^ (x >>> 15), 739982445);
  const x3 = Math.imul(x2 ^ (x2 >>> 12), 695872825);
  const x4 = Math.imul(((seed + 1) | 0) + 1, -1640531535);
  const x5 = Math.imul(x4 ^ (x4 >>> 15), 739982445);
  const x6 = Math.imul(x5 ^ (x5 >>> 12), 695872825);
  const x7 = place.x;
  const x8 = Math.fround(x7 + Math.fround(Math.fround(Math.fround((x3 ^ (x3 >>> 15)) >>> 8) * 5.960464477539063e-8) * 900));
  const x9 = place.y;
  const x10 = Math.fround(x9 + Math.fround(Math.fround(Math.fround((x6 ^ (x6 >>> 15)) >>> 8) * 5.960464477539063e-8) * 900));
  const x11 = Math.fround(x8 / 27);
  const x12 = Math.fround(x10 / 27);
  const x13 = Math.floor(x11);
  const x14 = Math.floor(x12);
  const x15 = (((x13 > -16777216 ? (x13 < 16777216 ? x13 | 0 : 16777216) : -16777216) | 0) + Math.imul(x14 > -16777216 ? (x14 < 16777216 ? x14 | 0 : 16777216) : -16777216, 1664525)) | 0;
  const x16 = Math.fround(Math.fround(Math.fround(x11 - x13) - 0) * 1);
  const x17 = x16 > 0 ? x16 : 0;
  const x18 = x17 > 1 ? 1 : x17;
  const x19 = Math.fround(Math.fround(x18 * x18) * Math.fround(3 - Math.fround(2 * x18)));
  const x20 = Math.fround(Math.fround(Math.fround(x12 - x14) - 0) * 1);
  const x21 = x20 > 0 ? x20 : 0;
  const x22 = x21 > 1 ? 1 : x21;
  const x23 = Math.fround(Math.fround(x22 * x22) * Math.fround(3 - Math.fround(2 * x22)));
  const x24 = (x15 + 1) | 0;
  const x25 = Math.imul(x24, -1640531535);
  const x26 = Math.imul(x25 ^ (x25 >>> 15), 739982445);
  const x27 = Math.imul(x26 ^ (x26 >>> 12), 695872825);
  const x28 = Math.fround(Math.fround((x27 ^ (x27 >>> 15)) >>> 8) * 5.960464477539063e-8);
  const x29 = Math.imul(x24 + 1, -1640531535);
  const x30 = Math.imul(x29 ^ (x29 >>> 15), 739982445);
  const x31 = Math.imul(x30 ^ (x30 >>> 12), 695872825);
  const x32 = Math.fround(x28 + Math.fround(Math.fround(Math.fround(Math.fround((x31 ^ (x31 >>> 15)) >>> 8) * 5.960464477539063e-8) - x28) * x19));
  const x33 = (((x15 + 1664525) | 0) + 1) | 0;
  const x34 = Math.imul(x33, -1640531535);
  const x35 = Math.imul(x34 ^ (x34 >>> 15), 739982445);
  const x36 = Math.imul(x35 ^ (x35 >>> 12), 695872825);
  const x37 = Math.fround(Math.fround((x36 ^ (x36 >>> 15)) >>> 8) * 5.960464477539063e-8);
  const x38 = Math.imul(x33 + 1, -1640531535);
  const x39 = Math.imul(x38 ^ (x38 >>> 15), 739982445);
  const x40 = Math.imul(x39 ^ (x39 >>> 12), 695872825);
   /* at site/src/nature/volcano.stet:19:10 */const x41 = Math.fround(Math.fround(x32 + Math.fround(Math.fround(Math.fround(x37 + Math.fround(Math.fround(Math.fround(Math.fround((x40 ^ (x40 >>> 15)) >>> 8) * 5.960464477539063e-8) - x37) * x19)) - x32) * x23)) - 0.5);
  const x42 = Math.fround(x11 + 40);
  const x43 = Math.fround(x12 + 40);
  const x44 = Math.floor(x42);
  const x45 = Math.floor(x43);
  const x46 = (((x44 > -16777216 ? (x44 < 16777216 ? x44 | 0 : 16777216) : -16777216) | 0) + Math.imul(x45 > -16777216 ? (x45 < 16777216 ? x45 | 0 : 16777216) : -16777216, 1664525)) | 0;
  const x47 = Math.fround(Math.fround(Math.fround(x42 - x44) - 0) * 1);
  const x48 = x47 > 0 ? x47 : 0;
  const x49 = x48 > 1 ? 1 : x48;
  const x50 = Math.fround(Math.fround(x49 * x49) * Math.fround(3 - Math.fround(2 * x49)));
  const x51 = Math.fround(Math.fround(Math.fround(x43 - x45) - 0) * 1);
  const x52 = x51 > 0 ? x51 : 0;
  const x53 = x52 > 1 ? 1 : x52;
  const x54 = Math.fround(Math.fround(x53 * x53) * Math.fround(3 - Math.fround(2 * x53)));
  const x55 = (x46 + 1) | 0;
  const x56 = Math.imul(x55, -1640531535);
  const x57 = Math.imul(x56 ^ (x56 >>> 15), 739982445);
  const x58 = Math.imul(x57 ^ (x57 >>> 12), 695872825);
  const x59 = Math.fround(Math.fround((x58 ^ (x58 >>> 15)) >>> 8) * 5.960464477539063e-8);
  const x60 = Math.imul(x55 + 1, -1640531535);
  const x61 = Math.imul(x60 ^ (x60 >>> 15), 739982445);
  const x62 = Math.imul(x61 ^ (x61 >>> 12), 695872825);
  const x63 = Math.fround(x59 + Math.fround(Math.fround(Math.fround(Math.fround((x62 ^ (x62 >>> 15)) >>> 8) * 5.960464477539063e-8) - x59) * x50));
  const x64 = (((x46 + 1664525) | 0) + 1) | 0;
  const x65 = Math.imul(x64, -1640531535);
  const x66 = Math.imul(x65 ^ (x65 >>> 15), 739982445);
  const x67 = Math.imul(x66 ^ (x66 >>> 12), 695872825);
  const x68 = Math.fround(Math.fround((x67 ^ (x67 >>> 15)) >>> 8) * 5.960464477539063e-8);
  const x69 = Math.imul(x64 + 1, -1640531535);
  const x70 = Math.imul(x69 ^ (x69 >>> 15), 739982445);
  const x71 = Math.imul(x70 ^ (x70 >>> 12), 695872825);
  const x72 = Math.fround(x41 * 19);
  const x73 = Math.fround(Math.fround(Math.fround(x63 + Math.fround(Math.fround(Math.fround(x68 + Math.fround(Math.fround(Math.fround(Math.fround((x71 ^ (x71 >>> 15)) >>> 8) * 5.960464477539063e-8) - x68) * x50)) - x63) * x54)) - 0.5) * 19);
  const x74 = Math.fround(x7 - 80);
  const x75 = Math.fround(x9 - 80);
  const x76 = Math.imul(((seed + 2) | 0) + 1, -1640531535);
  const x77 = Math.imul(x76 ^ (x76 >>> 15), 739982445);
  const x78 = Math.imul(x77 ^ (x77 >>> 12), 695872825);
   /* at site/src/nature/volcano.stet:21:34 */const x79 = Math.fround(Math.fround(Math.fround((x78 ^ (x78 >>> 15)) >>> 8) * 5.960464477539063e-8) * 6.2831854820251465);
  const x80 = prelude_F32_cos$mmifiwl02(x79);
  const x81 = prelude_F32_sin$o4i8wa5gz(x79);
  const x82 = Math.fround(Math.fround(Math.fround(Math.fround(x74 * x80) + Math.fround(-x75 * x81)) * 1) + x72);
  const x83 = Math.fround(Math.fround(Math.fround(Math.fround(x75 * x80) + Math.fround(x74 * x81)) * 1.1399999856948853) + x73);
  const x84 = Math.fround(Math.sqrt(Math.fround(Math.fround(x82 * x82) + Math.fround(x83 * x83))));
   /* at site/src/nature/volcano.stet:22:3 */const x85 = Math.fround(x84 / 53);
  const x86 = Math.fround(1 / x84);
  let x87, x88;
  if (x86 !== 0 && prelude_F32_is_finite$kijymyk6i(x86)) {
     /* at site/src/nature/volcano.stet:17:1 */x87 = Math.fround(x82 * x86);
     /* at site/src/nature/volcano.stet:17:1 */x88 = Math.fround(x83 * x86);
  } else {
     /* at site/src/nature/volcano.stet:17:1 */x87 = 0;
     /* at site/src/nature/volcano.stet:17:1 */x88 = 0;
  }
  const x89 = Math.fround(x87 * 3.200000047683716);
  const x90 = Math.fround(x88 * 3.200000047683716);
  const x91 = Math.fround(x8 / 7);
  const x92 = Math.fround(x10 / 7);
  const x93 = Math.floor(x91);
  const x94 = Math.floor(x92);
  const x95 = (((x93 > -16777216 ? (x93 < 16777216 ? x93 | 0 : 16777216) : -16777216) | 0) + Math.imul(x94 > -16777216 ? (x94 < 16777216 ? x94 | 0 : 16777216) : -16777216, 1664525)) | 0;
  const x96 = Math.fround(Math.fround(Math.fround(x91 - x93) - 0) * 1);
  const x97 = x96 > 0 ? x96 : 0;
  const x98 = x97 > 1 ? 1 : x97;
  const x99 = Math.fround(Math.fround(x98 * x98) * Math.fround(3 - Math.fround(2 * x98)));
  const x100 = Math.fround(Math.fround(Math.fround(x92 - x94) - 0) * 1);
  const x101 = x100 > 0 ? x100 : 0;
  const x102 = x101 > 1 ? 1 : x101;
  const x103 = Math.fround(Math.fround(x102 * x102) * Math.fround(3 - Math.fround(2 * x102)));
  const x104 = (x95 + 1) | 0;
  const x105 = Math.imul(x104, -1640531535);
  const x106 = Math.imul(x105 ^ (x105 >>> 15), 739982445);
  const x107 = Math.imul(x106 ^ (x106 >>> 12), 695872825);
  const x108 = Math.fround(Math.fround((x107 ^ (x107 >>> 15)) >>> 8) * 5.960464477539063e-8);
  const x109 = Math.imul(x104 + 1, -1640531535);
  const x110 = Math.imul(x109 ^ (x109 >>> 15), 739982445);
  const x111 = Math.imul(x110 ^ (x110 >>> 12), 695872825);
  const x112 = Math.fround(x108 + Math.fround(Math.fround(Math.fround(Math.fround((x111 ^ (x111 >>> 15)) >>> 8) * 5.960464477539063e-8) - x108) * x99));
  const x113 = (((x95 + 1664525) | 0) + 1) | 0;
  const x114 = Math.imul(x113, -1640531535);
  const x115 = Math.imul(x114 ^ (x114 >>> 15), 739982445);
  const x116 = Math.imul(x115 ^ (x115 >>> 12), 695872825);
  const x117 = Math.fround(Math.fround((x116 ^ (x116 >>> 15)) >>> 8) * 5.960464477539063e-8);
  const x118 = Math.imul(x113 + 1, -1640531535);
  const x119 = Math.imul(x118 ^ (x118 >>> 15), 739982445);
  const x120 = Math.imul(x119 ^ (x119 >>> 12), 695872825);
   /* at site/src/nature/volcano.stet:25:13 */const x121 = Math.fround(Math.fround(x112 + Math.fround(Math.fround(Math.fround(x117 + Math.fround(Math.fround(Math.fround(Math.fround((x120 ^ (x120 >>> 15)) >>> 8) * 5.960464477539063e-8) - x117) * x99)) - x112) * x103)) * 0.5);
   /* at site/src/nature/volcano.stet:25:13 */const x122 = Math.fround(seed % 50);
  const x123 = Math.fround(Math.fround(x89 + x121) + x122);
  const x124 = Math.fround(Math.fround(x90 + x121) + x122);
  const x125 = Math.floor(x123);
  const x126 = Math.floor(x124);
  const x127 = (((x125 > -16777216 ? (x125 < 16777216 ? x125 | 0 : 16777216) : -16777216) | 0) + Math.imul(x126 > -16777216 ? (x126 < 16777216 ? x126 | 0 : 16777216) : -16777216, 1664525)) | 0;
  const x128 = Math.fround(Math.fround(Math.fround(x123 - x125) - 0) * 1);
  const x129 = x128 > 0 ? x128 : 0;
  const x130 = x129 > 1 ? 1 : x129;
  const x131 = Math.fround(Math.fround(x130 * x130) * Math.fround(3 - Math.fround(2 * x130)));
  const x132 = Math.fround(Math.fround(Math.fround(x124 - x126) - 0) * 1);
  const x133 = x132 > 0 ? x132 : 0;
  const x134 = x133 > 1 ? 1 : x133;
  const x135 = Math.fround(Math.fround(x134 * x134) * Math.fround(3 - Math.fround(2 * x134)));
  const x136 = (x127 + 1) | 0;
  const x137 = Math.imul(x136, -1640531535);
  const x138 = Math.imul(x137 ^ (x137 >>> 15), 739982445);
  const x139 = Math.imul(x138 ^ (x138 >>> 12), 695872825);
  const x140 = Math.fround(Math.fround((x139 ^ (x139 >>> 15)) >>> 8) * 5.960464477539063e-8);
  const x141 = Math.imul(x136 + 1, -1640531535);
  const x142 = Math.imul(x141 ^ (x141 >>> 15), 739982445);
  const x143 = Math.imul(x142 ^ (x142 >>> 12), 695872825);
  const x144 = Math.fround(x140 + Math.fround(Math.fround(Math.fround(Math.fround((x143 ^ (x143 >>> 15)) >>> 8) * 5.960464477539063e-8) - x140) * x131));
  const x145 = (((x127 + 1664525) | 0) + 1) | 0;
  const x146 = Math.imul(x145, -1640531535);
  const x147 = Math.imul(x146 ^ (x146 >>> 15), 739982445);
  const x148 = Math.imul(x147 ^ (x147 >>> 12), 695872825);
  const x149 = Math.fround(Math.fround((x148 ^ (x148 >>> 15)) >>> 8) * 5.960464477539063e-8);
  const x150 = Math.imul(x145 + 1, -1640531535);
  const x151 = Math.imul(x150 ^ (x150 >>> 15), 739982445);
  const x152 = Math.imul(x151 ^ (x151 >>> 12), 695872825);
   /* at site/src/nature/volcano.stet:27:5 */const x153 = Math.fround(1 - Math.abs(Math.fround(Math.fround(Math.fround(x144 + Math.fround(Math.fround(Math.fround(x149 + Math.fround(Math.fround(Math.fround(Math.fround((x152 ^ (x152 >>> 15)) >>> 8) * 5.960464477539063e-8) - x149) * x131)) - x144) * x135)) * 2) - 1)));
  const x154 = Math.fround(Math.fround(x85 - 0) / 0.30000001192092896);
  const x155 = x154 > 0 ? x154 : 0;
  const x156 = x155 > 1 ? 1 : x155;
  const x157 = Math.fround(Math.fround(x85 - 1.2999999523162842) / -0.9999999403953552);
  const x158 = x157 > 0 ? x157 : 0;
  const x159 = x158 > 1 ? 1 : x158;
   /* at site/src/nature/volcano.stet:28:17 */const x160 = Math.fround(x85 / 0.07500000298023224);
  const x161 = Math.fround(x160 * x160);
  const x162 = prelude_F32_exp$50tf18mv7(-Math.fround(x161 * x161));
   /* at site/src/nature/volcano.stet:29:3 */const x163 = Math.fround(Math.fround( /* at site/src/nature/volcano.stet:29:3 */volcano_flank$9b2x9oama(x85) - Math.fround(Math.fround(Math.fround(Math.fround(x153 * x153) * Math.fround(Math.fround(x156 * x156) * Math.fround(3 - Math.fround(2 * x156)))) * Math.fround(Math.fround(x159 * x159) * Math.fround(3 - Math.fround(2 * x159)))) * 50)) - Math.fround(x162 * 85));
  const x164 = Math.fround(x8 / 5);
  const x165 = Math.fround(x10 / 5);
  const x166 = Math.floor(x164);
  const x167 = Math.floor(x165);
  const x168 = (((x166 > -16777216 ? (x166 < 16777216 ? x166 | 0 : 16777216) : -16777216) | 0) + Math.imul(x167 > -16777216 ? (x167 < 16777216 ? x167 | 0 : 16777216) : -16777216, 1664525)) | 0;
  const x169 = Math.fround(Math.fround(Math.fround(x164 - x166) - 0) * 1);
  const x170 = x169 > 0 ? x169 : 0;
  const x171 = x170 > 1 ? 1 : x170;
  const x172 = Math.fround(Math.fround(x171 * x171) * Math.fround(3 - Math.fround(2 * x171)));
  const x173 = Math.fround(Math.fround(Math.fround(x165 - x167) - 0) * 1);
  const x174 = x173 > 0 ? x173 : 0;
  const x175 = x174 > 1 ? 1 : x174;
  const x176 = Math.fround(Math.fround(x175 * x175) * Math.fround(3 - Math.fround(2 * x175)));
  const x177 = (x168 + 1) | 0;
  const x178 = Math.imul(x177, -1640531535);
  const x179 = Math.imul(x178 ^ (x178 >>> 15), 739982445);
  const x180 = Math.imul(x179 ^ (x179 >>> 12), 695872825);
  const x181 = Math.fround(Math.fround((x180 ^ (x180 >>> 15)) >>> 8) * 5.960464477539063e-8);
  const x182 = Math.imul(x177 + 1, -1640531535);
  const x183 = Math.imul(x182 ^ (x182 >>> 15), 739982445);
  const x184 = Math.imul(x183 ^ (x183 >>> 12), 695872825);
  const x185 = Math.fround(x181 + Math.fround(Math.fround(Math.fround(Math.fround((x184 ^ (x184 >>> 15)) >>> 8) * 5.960464477539063e-8) - x181) * x172));
  const x186 = (((x168 + 1664525) | 0) + 1) | 0;
  const x187 = Math.imul(x186, -1640531535);
  const x188 = Math.imul(x187 ^ (x187 >>> 15), 739982445);
  const x189 = Math.imul(x188 ^ (x188 >>> 12), 695872825);
  const x190 = Math.fround(Math.fround((x189 ^ (x189 >>> 15)) >>> 8) * 5.960464477539063e-8);
  const x191 = Math.imul(x186 + 1, -1640531535);
  const x192 = Math.imul(x191 ^ (x191 >>> 15), 739982445);
  const x193 = Math.imul(x192 ^ (x192 >>> 12), 695872825);
   /* at site/src/nature/volcano.stet:29:3 */return Math.fround(x163 + Math.fround(Math.fround(Math.fround(x185 + Math.fround(Math.fround(Math.fround(x190 + Math.fround(Math.fround(Math.fround(Math.fround((x193 ^ (x193 >>> 15)) >>> 8) * 5.960464477539063e-8) - x190) * x172)) - x185) * x176)) - 0.5) * 10));
};
// Declares ./site/src/nature/volcano.flank
const volcano_flank$9b2x9oama =  /* at site/src/nature/volcano.stet:33:1 flank */out => {
   /* at site/src/nature/volcano.stet:34:3 */if (out < 1) {
     /* at site/src/nature/volcano.stet:35:29 */const x = Math.fround(1 - out);
     /* at site/src/nature/volcano.stet:35:5 */return Math.fround(300 * Math.fround(Math.fround(0.3499999940395355 * x) + Math.fround(0.6499999761581421 *  /* at site/src/nature/volcano.stet:35:55 */prelude_F32_pow$hwcpujhof(x, 2.200000047683716))));
  }
   /* at site/src/nature/volcano.stet:38:3 */const x2 = Math.fround(out - 1);
   /* at site/src/nature/volcano.stet:39:3 */return Math.fround(Math.fround(-110 * x2) - Math.fround(Math.fround(Math.fround(3400 * x2) * x2) / Math.fround(1 + Math.fround(x2 * 1.5))));
};
// Declares ./site/src/nature/waves.Swell.heading
const waves_Swell_heading$c5b5expnv =  /* at site/src/nature/waves.stet:10:1 heading */self => {
   /* at site/src/nature/waves.stet:10:38 */const x = Math.fround(Math.fround(Math.fround(self.f + 90) * 6.2831854820251465) / 360);
   /* at site/src/nature/waves.stet:10:38 */return { x: prelude_F32_cos$mmifiwl02(x), y: prelude_F32_sin$o4i8wa5gz(x) };
};
// Declares ./site/src/nature/waves.Waves.new
const waves_Waves_new$96gmn5nwi =  /* at site/src/nature/waves.stet:23:1 new */(swell, depths) => {
   /* at site/src/nature/waves.stet:24:7 */const x = { r:  /* at site/src/nature/waves.stet:24:31 */prelude_List_filled$fftjf3930(6,  /* at site/src/nature/waves.stet:24:56 */grid_empty_field$o21cvwq65()), e:  /* at site/src/nature/waves.stet:19:32 */grid_empty_field$o21cvwq65(), u: 0 };
   /* at site/src/nature/waves.stet:25:3 */for (let x2 = 0; x2 < 6; x2++)  /* at site/src/nature/waves.stet:25:21 */waves_Waves_step$des2oybk0(x, swell, depths);
   /* at site/src/nature/waves.stet:26:3 */return x;
};
// Declares ./site/src/nature/waves.Waves.step
const waves_Waves_step$des2oybk0 =  /* at site/src/nature/waves.stet:30:1 step */(self, swell, depths) => {
   /* at site/src/nature/waves.stet:31:13 */const x =  /* at site/src/nature/waves.stet:31:13 */waves_Swell_heading$c5b5expnv(swell);
   /* at site/src/nature/waves.stet:31:36 */const x2 = self.u;
   /* at site/src/nature/waves.stet:31:36 */const x3 = Math.fround(Math.fround( /* at site/src/nature/waves.stet:31:36 */$f32(x2) * 6.2831854820251465) / 6);
  const x4 = prelude_F32_cos$mmifiwl02(x3);
  const x5 = prelude_F32_sin$o4i8wa5gz(x3);
  const x6 = x.x;
  const x7 = x.y;
  const x8 = { x: Math.fround(Math.fround(x6 * x4) + Math.fround(-x7 * x5)), y: Math.fround(Math.fround(x7 * x4) + Math.fround(x6 * x5)) };
   /* at site/src/nature/waves.stet:32:3 */const x9 = self.r;
   /* at site/src/nature/waves.stet:32:3 */const x10 = x9.length;
   /* at site/src/nature/waves.stet:32:3 */waves_roll_across$28r2a13bp(x9[x2] ??  /* at site/src/nature/waves.stet:32:1 */$noItem("site/src/nature/waves.stet:32" /* is a guard */), x8, Math.fround(swell.s * shares$jtcf8hucu[ /* at site/src/nature/waves.stet:32:3 */$ix(x2, 6, "site/src/nature/waves.stet:32" /* is a guard */)]), depths);
   /* at site/src/nature/waves.stet:33:3 */self.u = (x2 + 1) % 6;
   /* at site/src/nature/waves.stet:35:3 */$fillPart(self.e, 0);
   /* at site/src/nature/waves.stet:36:3 */for (let x11 = 0; x11 < x10; x11++) {
     /* at site/src/nature/waves.stet:36:3 */const x12 = x9[x11];
     /* at site/src/nature/waves.stet:36:3 */const x13 = self.e;
     /* at site/src/nature/waves.stet:37:5 */for (let x14 = 0; x14 < 25600; x14++) {
       /* at site/src/nature/waves.stet:37:38 */const x15 = Math.fround(x13.a[ /* at site/src/nature/waves.stet:37:38 */$ix(x14, x13.length, "site/src/nature/waves.stet:37" /* is a guard */)] + x12.a[ /* at site/src/nature/waves.stet:37:38 */$ix(x14, x12.length, "site/src/nature/waves.stet:37" /* is a guard */)]);
       /* at site/src/nature/waves.stet:37:38 */x13.a[x14] = x15;
    }
  }
};
// Declares ./site/src/nature/waves.roll_across
const waves_roll_across$28r2a13bp =  /* at site/src/nature/waves.stet:43:1 roll_across */(arriving, heading, offshore, depths) => {
   /* at site/src/nature/waves.stet:43:1 */const length = depths.length;
   /* at site/src/nature/waves.stet:43:1 */const a = depths.a;
   /* at site/src/nature/waves.stet:44:3 */const x = heading.x;
   /* at site/src/nature/waves.stet:44:3 */const x2 = x > 0;
   /* at site/src/nature/waves.stet:44:3 */const x3 = heading.y;
   /* at site/src/nature/waves.stet:44:3 */const x4 = x3 > 0;
   /* at site/src/nature/waves.stet:44:3 */const x5 = x2 ? -1 : 1;
   /* at site/src/nature/waves.stet:48:3 */const x6 = x4 ? -160 : 160;
  const x7 = Math.abs(x);
   /* at site/src/nature/waves.stet:46:3 */const x8 = Math.fround(x7 / Math.fround(x7 + Math.abs(x3)));
   /* at site/src/nature/waves.stet:47:17 */const x9 =  /* at site/src/nature/waves.stet:47:17 */grid_empty_field$o21cvwq65();
   /* at site/src/nature/waves.stet:48:3 */for (let x10 = 0; x10 < 160; x10++) {
     /* at site/src/nature/waves.stet:49:5 */for (let x11 = 0; x11 < 160; x11++) {
       /* at site/src/nature/waves.stet:50:7 */const x12 = (x4 ? x10 : 159 - x10) * 160 + (x2 ? x11 : 159 - x11);
       /* at site/src/nature/waves.stet:52:7 */x12 < arriving.length ||  /* at site/src/nature/waves.stet:52:7 */$stop($kindIndex, "site/src/nature/waves.stet:52" /* is a guard */);
       /* at site/src/nature/waves.stet:52:7 */const x13 = x10 === 0 ? offshore : x11 === 0 ? offshore : Math.fround(Math.fround(x9.a[ /* at site/src/nature/waves.stet:55:1 */$ix(x12 + x5, x9.length, "site/src/nature/waves.stet:55" /* is a guard */)] * x8) + Math.fround(x9.a[ /* at site/src/nature/waves.stet:55:1 */$ix(x12 + x6, x9.length, "site/src/nature/waves.stet:55" /* is a guard */)] * Math.fround(1 - x8)));
       /* at site/src/nature/waves.stet:52:7 */arriving.a[x12] = x13;
       /* at site/src/nature/waves.stet:58:7 */x12 < x9.length ||  /* at site/src/nature/waves.stet:58:7 */$stop($kindIndex, "site/src/nature/waves.stet:58" /* is a guard */);
       /* at site/src/nature/waves.stet:58:7 */const x14 = Math.fround(x13 *  /* at site/src/nature/waves.stet:58:40 */waves_share_passing$clgll3u61(a[ /* at site/src/nature/waves.stet:58:40 */$ix(x12, length, "site/src/nature/waves.stet:58" /* is a guard */)]));
       /* at site/src/nature/waves.stet:58:7 */x9.a[x12] = x14;
    }
  }
};
// Declares ./site/src/nature/waves.share_passing
const waves_share_passing$clgll3u61 =  /* at site/src/nature/waves.stet:65:1 share_passing */depth => {
   /* at site/src/nature/waves.stet:66:3 */if (depth > 90)  /* at site/src/nature/waves.stet:66:19 */return 1;
   /* at site/src/nature/waves.stet:67:4 */const x = Math.fround(1 - Math.fround(0.14000000059604645 *  /* at site/src/nature/waves.stet:67:15 */waves_shoaling$520majipy(depth)));
  const x2 = Math.fround(Math.fround(depth - 90) / -50);
  const x3 = x2 > 0 ? x2 : 0;
  const x4 = x3 > 1 ? 1 : x3;
  const x5 = Math.fround(Math.fround(depth - -12) / 7);
  const x6 = x5 > 0 ? x5 : 0;
  const x7 = x6 > 1 ? 1 : x6;
   /* at site/src/nature/waves.stet:67:3 */return Math.fround(Math.fround(x - Math.fround(0.05000000074505806 * Math.fround(Math.fround(x4 * x4) * Math.fround(3 - Math.fround(2 * x4))))) * Math.fround(Math.fround(x7 * x7) * Math.fround(3 - Math.fround(2 * x7))));
};
// Declares ./site/src/nature/waves.shoaling
const waves_shoaling$520majipy =  /* at site/src/nature/waves.stet:71:1 shoaling */depth =>  /* at site/src/nature/waves.stet:72:3 */depth <= 0 ? 1 : Math.fround(25 / Math.fround(25 + Math.fround(depth * depth)));
// Declares ./site/src/page/stage.$starts
const stage__starts$3nu6dpg0u = () => $$state__owners$startFile(stage__starts$3nu6dpg0u, (owner, member) => {
  stage_find_gpu$9ubtd74vp();
  stage_play$5q90xf50s();
});
// Declares ./site/src/page/stage.has_gpu
const stage_has_gpu$3qfb4iggm =  /* at site/src/page/stage.stet:14:1 has_gpu */() =>  /* at site/src/page/stage.stet:14:26 */null;
const stage_map_canvas$lz83hs58 = stage_has_gpu$3qfb4iggm;
// Declares ./site/src/page/stage.show_map_on
const stage_show_map_on$jyaxeqb4i =  /* at site/src/page/stage.stet:17:1 show_map_on */canvas =>  /* at site/src/page/stage.stet:17:49 */$$state__vars$write(stage__starts$3nu6dpg0u$2, canvas);
// Declares ./site/src/page/stage.find_gpu
const stage_find_gpu$9ubtd74vp =  /* at site/src/page/stage.stet:20:1 find_gpu */() =>  /* at site/src/page/stage.stet:20:15 */$$routines__routines$task(stage__starts$3nu6dpg0u, 3, false, false,  /* at site/src/page/stage.stet:20:1 find_gpu..wants */unused =>  /* at site/src/page/stage.stet:20:1 */[[undefined, undefined], [undefined, undefined]],  /* at site/src/page/stage.stet:20:1 find_gpu..code */function* (unused, unused2) {
   /* at site/src/page/stage.stet:22:16 */for (;;) {
     /* at site/src/page/stage.stet:22:16 */$$routines__routines$endIfStopped();
     /* at site/src/page/stage.stet:22:22 */const x = yield*  /* at site/src/page/stage.stet:22:22 */gpu_start_in_page$4h3rqdpcm();
     /* at site/src/page/stage.stet:22:5 */$$state__vars$write(stage__starts$3nu6dpg0u$1, x);
     /* at site/src/page/stage.stet:23:8 */const x2 =  /* at site/src/page/stage.stet:23:8 */stage__starts$3nu6dpg0u$1();
     /* at site/src/page/stage.stet:23:5 */if (x2 !== null && x2) {
       /* at site/src/page/stage.stet:24:7 */$$routines__routines$endIfStopped();
       /* at site/src/page/stage.stet:24:13 */yield*  /* at site/src/page/stage.stet:24:13 */gpu_lost_in_page$jho5mu436();
       /* at site/src/page/stage.stet:25:7 */$$state__vars$write(stage__starts$3nu6dpg0u$1, null);
    }
     /* at site/src/page/stage.stet:28:5 */$$routines__routines$endIfStopped();
     /* at site/src/page/stage.stet:28:11 */yield ( /* at site/src/page/stage.stet:28:11 */$$routines__routines$endIfStopped(),  /* at site/src/page/stage.stet:28:11 */$$routines__routines$sleep(2000000));
  }
}, ($old, $new) => true);
// Declares ./site/src/page/stage.play
const stage_play$5q90xf50s =  /* at site/src/page/stage.stet:32:1 play */() =>  /* at site/src/page/stage.stet:32:11 */$$routines__routines$task(stage__starts$3nu6dpg0u, 4, false, false,  /* at site/src/page/stage.stet:32:1 play..wants */unused =>  /* at site/src/page/stage.stet:32:1 */[[undefined, undefined], [undefined, undefined]],  /* at site/src/page/stage.stet:32:1 play..code */function* (unused, unused2) {
   /* at site/src/page/stage.stet:33:15 */const x =  /* at site/src/page/stage.stet:33:15 */world_World_new$mdhweyxo0(1);
   /* at site/src/page/stage.stet:33:25 */let x2 = null;
   /* at site/src/page/stage.stet:34:20 */$$routines__routines$endIfStopped();
   /* at site/src/page/stage.stet:34:26 */let x3 = yield ( /* at site/src/page/stage.stet:34:26 */$$routines__routines$endIfStopped(),  /* at site/src/page/stage.stet:34:26 */$$routines__routines$nextFrame());
   /* at site/src/page/stage.stet:35:3 */let x4 = 0;
   /* at site/src/page/stage.stet:35:3 */let x5 = 0;
   /* at site/src/page/stage.stet:36:11 */for (;;) {
     /* at site/src/page/stage.stet:36:11 */$$routines__routines$endIfStopped();
     /* at site/src/page/stage.stet:36:17 */const x6 = yield ( /* at site/src/page/stage.stet:36:17 */$$routines__routines$endIfStopped(),  /* at site/src/page/stage.stet:36:17 */$$routines__routines$nextFrame());
     /* at site/src/page/stage.stet:37:5 */const x7 = Math.min(x6 - x3, 250) / 1000;
     /* at site/src/page/stage.stet:39:5 */x5 += x7;
     /* at site/src/page/stage.stet:42:8 */const x8 =  /* at site/src/page/stage.stet:42:8 */stage__starts$3nu6dpg0u$1();
     /* at site/src/page/stage.stet:42:5 */if (x8 === null || !x8) {
       /* at site/src/page/stage.stet:43:7 */buffers$SurveyOpt$1a84g1pz4(x2, $$gpu__gpu_values$release);
       /* at site/src/page/stage.stet:32:1 */x2 = null;
       /* at site/src/page/stage.stet:32:1 */x3 = x6;
    } else {
       /* at site/src/page/stage.stet:47:5 */x4 += Math.min(x7 * 25, 4);
       /* at site/src/page/stage.stet:48:5 */for (; x4 >= 1; x4 -= 1)  /* at site/src/page/stage.stet:49:7 */world_World_step$3mbgmiwts(x);
       /* at site/src/page/stage.stet:53:5 */if (x2 === null) {
         /* at site/src/page/stage.stet:53:34 */const x9 =  /* at site/src/page/stage.stet:53:34 */survey_Survey_new$m17kmfnzv(x);
         /* at site/src/page/stage.stet:53:25 */buffers$SurveyOpt$1a84g1pz4(x2, $$gpu__gpu_values$release);
         /* at site/src/page/stage.stet:32:1 */x2 = x9;
      }
       /* at site/src/page/stage.stet:54:8 */if (x2 === null) {
         /* at site/src/page/stage.stet:32:1 */x3 = x6;
      } else {
         /* at site/src/page/stage.stet:54:38 */const x10 =  /* at site/src/page/stage.stet:54:38 */stage__starts$3nu6dpg0u$2();
         /* at site/src/page/stage.stet:54:38 */if (x10 !== null) {
           /* at site/src/page/stage.stet:55:7 */survey_Survey_follow$hi14oj767(x2, x, Math.fround(1 - prelude_F32_exp$50tf18mv7(Math.fround(Math.fround(x7) * -9))));
           /* at site/src/page/stage.stet:56:7 */map_draw$n30cg3wly(x10,  /* at site/src/page/stage.stet:56:24 */survey_Survey_maps$ou22tentj(x2), x.w, Math.fround(x5));
           /* at site/src/page/stage.stet:32:1 */x3 = x6;
        } else {
           /* at site/src/page/stage.stet:32:1 */x3 = x6;
        }
      }
    }
  }
}, ($old, $new) => true);
// Declares ./site/src/picture/crests.Crests.new
const crests_Crests_new$lxw3mobff =  /* at site/src/picture/crests.stet:11:1 new */() => {
   /* at site/src/picture/crests.stet:12:14 */const x =  /* at site/src/picture/crests.stet:12:14 */graphics_Grid_filled$6qfuf5fga(160, 160, 0);
   /* at site/src/picture/crests.stet:13:3 */return { l:  /* at site/src/picture/crests.stet:13:3 */copy$Grid$lgjexzyu1(x) /* is a copy */, s: x };
};
// Declares ./site/src/picture/crests.Crests.bend
const crests_Crests_bend$a5f30ivzi =  /* at site/src/picture/crests.stet:17:1 bend */(self, heading, depths, rounds) => {
   /* at site/src/picture/crests.stet:18:3 */for (let x = 0; x < rounds; x++) {
     /* at site/src/picture/crests.stet:19:5 */Grid_update$lgjexzyu1(self.s, self.l, heading.x, heading.y, depths);
     /* at site/src/picture/crests.stet:30:5 */const x2 = self.l;
     /* at site/src/picture/crests.stet:30:5 */self.l = self.s;
     /* at site/src/picture/crests.stet:30:5 */self.s = x2;
  }
};
// Declares ./site/src/picture/gpu_field.GpuField.new
const gpu_field_GpuField_new$eynun0d64 =  /* at site/src/picture/gpu_field.stet:7:1 new */field =>  /* at site/src/picture/gpu_field.stet:7:49 */({ v:  /* at site/src/picture/gpu_field.stet:7:68 */gpu_Buffer_of_in_page$c06pcs7rl(field) });
// Declares ./site/src/picture/layer.Layer.new
const layer_Layer_new$cxtep8ed3 =  /* at site/src/picture/layer.stet:8:1 new */() =>  /* at site/src/picture/layer.stet:9:3 */({ v:  /* at site/src/picture/layer.stet:10:13 */graphics_Grid_filled$ijtxus75n(160, 160, transparent$8jwj0l4m4), e:  /* at site/src/picture/layer.stet:11:14 */graphics_create_writable_texture$llc1587nv(160, 160, 4 /* rgba16_float */, createWritableTexture_sampler_default$8jwj0l4m4) });
// Declares ./site/src/picture/layer.Layer.follow
const layer_Layer_follow$55nm6dhe6 =  /* at site/src/picture/layer.stet:16:1 follow */(self, share, sand, rubble, basalt, coral) => {
   /* at site/src/picture/layer.stet:17:3 */Grid_update$8jwj0l4m4(self.v, sand, rubble, basalt, coral, share);
   /* at site/src/picture/layer.stet:19:3 */Texture_fill$8jwj0l4m4(self.e, self.v);
};
// Declares ./site/src/picture/layer.Layer.follow
const layer_Layer_follow$5f3bumqff =  /* at site/src/picture/layer.stet:16:1 follow */(self, share, plants, streams) => {
   /* at site/src/picture/layer.stet:17:3 */Grid_update2$8jwj0l4m4(self.v, plants, streams, share);
   /* at site/src/picture/layer.stet:19:3 */Texture_fill$8jwj0l4m4(self.e, self.v);
};
// Declares ./site/src/picture/layer.Layer.follow
const layer_Layer_follow$6vcy0qly4 =  /* at site/src/picture/layer.stet:16:1 follow */(self, share, energy, lags, murk, scour) => {
   /* at site/src/picture/layer.stet:17:3 */Grid_update3$8jwj0l4m4(self.v, energy, lags, murk, scour, share);
   /* at site/src/picture/layer.stet:19:3 */Texture_fill$8jwj0l4m4(self.e, self.v);
};
// Declares ./site/src/picture/layer.Layer.follow
const layer_Layer_follow$fukhkhx4f =  /* at site/src/picture/layer.stet:16:1 follow */(self, share, depths) => {
   /* at site/src/picture/layer.stet:17:3 */Grid_update4$8jwj0l4m4(self.v, depths, share);
   /* at site/src/picture/layer.stet:19:3 */Texture_fill$8jwj0l4m4(self.e, self.v);
};
// Declares ./site/src/picture/map.draw
const map_draw$n30cg3wly =  /* at site/src/picture/map.stet:15:1 draw */(canvas, maps, swell, time) => {
   /* at site/src/picture/map.stet:16:3 */graphics_resize_to_display$ehctdd70h(canvas, 2500000);
   /* at site/src/picture/map.stet:17:11 */const x =  /* at site/src/picture/map.stet:17:11 */graphics_Frame_new$57f2dozav(canvas);
   /* at site/src/picture/map.stet:18:10 */const x2 = x.width;
   /* at site/src/picture/map.stet:18:10 */const x3 = Math.fround(x2);
   /* at site/src/picture/map.stet:18:10 */const x4 = x.height;
   /* at site/src/picture/map.stet:18:10 */const x5 = Math.fround(140 / Math.fround(Math.min(x2, x4)));
  const x6 = Math.fround(x3 * x5);
  const x7 = { x: x6, y: Math.fround(Math.fround(x4) * x5) };
   /* at site/src/picture/map.stet:20:3 */const x8 = { i: time, h:  /* at site/src/picture/map.stet:22:14 */waves_Swell_heading$c5b5expnv(swell), s: swell.s, p: Math.fround(x6 / x3) };
   /* at site/src/picture/map.stet:27:3 */Frame_renderToScreen$5i7g2n1r6(x, ocean$5i7g2n1r6, pass => {
     /* at site/src/picture/map.stet:28:5 */pass.camera = { topLeft: { x: Math.fround(80 - Math.fround(x7.x * 0.5)), y: Math.fround(80 - Math.fround(x7.y * 0.5)) }, size: x7 };
     /* at site/src/picture/map.stet:29:5 */RenderPass_fill$5i7g2n1r6(pass, maps, x8);
  });
};
// Declares ./site/src/picture/survey.Survey.new
const survey_Survey_new$m17kmfnzv =  /* at site/src/picture/survey.stet:35:1 new */world => {
   /* at site/src/picture/survey.stet:36:7 */const x = { r:  /* at site/src/picture/survey.stet:37:13 */layer_Layer_new$cxtep8ed3(), w:  /* at site/src/picture/survey.stet:38:12 */layer_Layer_new$cxtep8ed3(), f:  /* at site/src/picture/survey.stet:39:12 */layer_Layer_new$cxtep8ed3(), l:  /* at site/src/picture/survey.stet:40:11 */layer_Layer_new$cxtep8ed3(), c:  /* at site/src/picture/survey.stet:41:13 */crests_Crests_new$lxw3mobff() };
   /* at site/src/picture/survey.stet:44:22 */const x2 =  /* at site/src/picture/survey.stet:44:22 */waves_Swell_heading$c5b5expnv(world.w);
   /* at site/src/picture/survey.stet:44:45 */const x3 =  /* at site/src/picture/survey.stet:44:45 */gpu_field_GpuField_new$eynun0d64(world.e.d);
   /* at site/src/picture/survey.stet:44:3 */crests_Crests_bend$a5f30ivzi(x.c, x2, x3, 160);
   /* at site/src/picture/survey.stet:45:3 */survey_Survey_follow$hi14oj767(x, world, 1);
   /* at site/src/picture/survey.stet:46:3 */return x;
};
// Declares ./site/src/picture/survey.Survey.follow
const survey_Survey_follow$hi14oj767 =  /* at site/src/picture/survey.stet:50:1 follow */(self, world, share) => {
   /* at site/src/picture/survey.stet:51:12 */const x = world.e;
   /* at site/src/picture/survey.stet:51:12 */let x2 =  /* at site/src/picture/survey.stet:51:12 */gpu_field_GpuField_new$eynun0d64(x.d);
   /* at site/src/picture/survey.stet:52:16 */const x3 =  /* at site/src/picture/survey.stet:52:16 */waves_Swell_heading$c5b5expnv(world.w);
   /* at site/src/picture/survey.stet:52:3 */crests_Crests_bend$a5f30ivzi(self.c, x3, x2, 2);
   /* at site/src/picture/survey.stet:53:3 */layer_Layer_follow$fukhkhx4f(self.r, share, x2);
   /* at site/src/picture/survey.stet:60:6 */x2 =  /* at site/src/picture/survey.stet:60:6 */gpu_field_GpuField_new$eynun0d64(x.w.e);
   /* at site/src/picture/survey.stet:60:40 */const x4 = x.e;
   /* at site/src/picture/survey.stet:60:40 */let x5 =  /* at site/src/picture/survey.stet:60:40 */gpu_field_GpuField_new$eynun0d64(x4.m);
   /* at site/src/picture/survey.stet:60:70 */let x6 =  /* at site/src/picture/survey.stet:60:70 */gpu_field_GpuField_new$eynun0d64(x4.c);
   /* at site/src/picture/survey.stet:62:3 */layer_Layer_follow$6vcy0qly4(self.w, share, x2, self.c.l, x5, x6);
   /* at site/src/picture/survey.stet:67:28 */x6 =  /* at site/src/picture/survey.stet:67:28 */survey_surface_of$9f22odu1a(world.s);
   /* at site/src/picture/survey.stet:67:3 */x5 = x6[0];
   /* at site/src/picture/survey.stet:67:3 */x2 = x6[1];
   /* at site/src/picture/survey.stet:67:3 */x6 = x6[2];
   /* at site/src/picture/survey.stet:68:11 */let x7 =  /* at site/src/picture/survey.stet:68:11 */gpu_field_GpuField_new$eynun0d64(world.c.c);
   /* at site/src/picture/survey.stet:69:3 */layer_Layer_follow$55nm6dhe6(self.f, share, x5, x2, x6, x7);
   /* at site/src/picture/survey.stet:74:24 */const x8 = world.l;
   /* at site/src/picture/survey.stet:74:24 */x7 =  /* at site/src/picture/survey.stet:74:24 */gpu_field_GpuField_new$eynun0d64(x8.p);
   /* at site/src/picture/survey.stet:74:53 */x6 =  /* at site/src/picture/survey.stet:74:53 */gpu_field_GpuField_new$eynun0d64(x8.s);
   /* at site/src/picture/survey.stet:75:3 */layer_Layer_follow$5f3bumqff(self.l, share, x7, x6);
};
// Declares ./site/src/picture/survey.surface_of
const survey_surface_of$9f22odu1a =  /* at site/src/picture/survey.stet:79:1 surface_of */bed => {
   /* at site/src/picture/survey.stet:80:14 */const x =  /* at site/src/picture/survey.stet:80:14 */grid_empty_field$o21cvwq65();
   /* at site/src/picture/survey.stet:80:43 */const x2 =  /* at site/src/picture/survey.stet:80:43 */grid_empty_field$o21cvwq65();
   /* at site/src/picture/survey.stet:80:72 */const x3 =  /* at site/src/picture/survey.stet:80:72 */grid_empty_field$o21cvwq65();
   /* at site/src/picture/survey.stet:81:3 */const x4 = bed.c;
   /* at site/src/picture/survey.stet:81:3 */const x5 = x4.length;
   /* at site/src/picture/survey.stet:81:3 */for (let x6 = 0; x6 < x5; x6++) {
     /* at site/src/picture/survey.stet:81:3 */const x7 = x4[x6];
     /* at site/src/picture/survey.stet:82:5 */x6 < x.length ||  /* at site/src/picture/survey.stet:82:5 */$stop($kindIndex, "site/src/picture/survey.stet:82" /* is a guard */);
     /* at site/src/picture/survey.stet:82:18 */const x8 = Math.fround( /* at site/src/picture/survey.stet:82:18 */$f32(x7.s) / 500);
    const x9 = x8 > 0 ? x8 : 0;
     /* at site/src/picture/survey.stet:82:5 */x.a[x6] = x9 > 1 ? 1 : x9;
     /* at site/src/picture/survey.stet:83:5 */x6 < x2.length ||  /* at site/src/picture/survey.stet:83:5 */$stop($kindIndex, "site/src/picture/survey.stet:83" /* is a guard */);
     /* at site/src/picture/survey.stet:83:29 */const x10 =  /* at site/src/picture/survey.stet:83:29 */grid_meters$6ac8c59xy(x7.u);
    const x11 = x10 > 0 ? x10 : 0;
     /* at site/src/picture/survey.stet:83:5 */x2.a[x6] = x11 > 1 ? 1 : x11;
     /* at site/src/picture/survey.stet:84:5 */if ( /* at site/src/picture/survey.stet:84:8 */column_Column_bedrock$7bg042pux(x7) === 0 /* basalt */)  /* at site/src/picture/survey.stet:84:38 */x3.a[ /* at site/src/picture/survey.stet:84:38 */$ix(x6, x3.length, "site/src/picture/survey.stet:84" /* is a guard */)] = 1;
  }
   /* at site/src/picture/survey.stet:87:3 */return [ /* at site/src/picture/survey.stet:87:4 */gpu_field_GpuField_new$eynun0d64(x),  /* at site/src/picture/survey.stet:87:20 */gpu_field_GpuField_new$eynun0d64(x2),  /* at site/src/picture/survey.stet:87:38 */gpu_field_GpuField_new$eynun0d64(x3)];
};
// Declares ./site/src/picture/survey.Survey.maps
const survey_Survey_maps$ou22tentj =  /* at site/src/picture/survey.stet:104:1 maps */self =>  /* at site/src/picture/survey.stet:105:3 */({ r: self.r.e, w: self.w.e, f: self.f.e, l: self.l.e });
// Declares ./site/src/rules/column.Column.new
const column_Column_new$btddkpw1b =  /* at site/src/rules/column.stet:23:1 new */floor =>  /* at site/src/rules/column.stet:23:43 */({ f: floor, b: [], r: floor, u: 0, s: 0 });
// Declares ./site/src/rules/column.Column.top
const column_Column_top$2egtrwq0l =  /* at site/src/rules/column.stet:25:1 top */self => {
  let $1, $2, $3, $4, $5;
   /* at site/src/rules/column.stet:25:34 */return $1 = self.r, $2 = self.u, $3 = self.s, typeof $1 == "number" && typeof $2 == "number" && (($4 = $1 + $2) === ($4 | 0) || $4 <= $MAX) && typeof $3 == "number" && (($5 = $4 + $3) === ($5 | 0) || $5 <= $MAX) ? $5 :  /* at site/src/rules/column.stet:25:1 */$add( /* at site/src/rules/column.stet:25:1 */$add($1, $2, "site/src/rules/column.stet:25" /* is a guard */), $3, "site/src/rules/column.stet:25" /* is a guard */);
};
// Declares ./site/src/rules/column.Column.loose
const column_Column_loose$fu2tq68x8 =  /* at site/src/rules/column.stet:27:1 loose */(self, sediment) =>  /* at site/src/rules/column.stet:28:3 */sediment === 1 /* sand */ ? self.s : self.u;
// Declares ./site/src/rules/column.Column.bedrock
const column_Column_bedrock$7bg042pux =  /* at site/src/rules/column.stet:32:1 bedrock */self => {
  const x = self.b;
  const x2 = x.length;
  return x2 > 0 ? x[x2 - 1 | 0].m : 0 /* basalt */;
};
// Declares ./site/src/rules/column.Column.add_loose
const column_Column_add_loose$3wtemaprv =  /* at site/src/rules/column.stet:41:1 add_loose */(self, sediment, amount) => {
  let $1, $2, $3, $4;
   /* at site/src/rules/column.stet:42:3 */if (sediment === 1 /* sand */) {
     /* at site/src/rules/column.stet:42:26 */const x = ($1 = self.s, typeof $1 == "number" && typeof amount == "number" && (($2 = $1 + amount) === ($2 | 0) || $2 <= $MAX) ? $2 : $addX($1, amount));
     /* at site/src/rules/column.stet:42:26 */x >= 0 && (typeof x == "number" || x <= 72057594037927936n) ||  /* at site/src/rules/column.stet:42:26 */$stop($kindWhere, "site/src/rules/column.stet:42" + " (not a valid Size)" /* is a guard */);
     /* at site/src/rules/column.stet:42:26 */self.s = x;
  } else {
     /* at site/src/rules/column.stet:42:51 */const x2 = ($3 = self.u, typeof $3 == "number" && typeof amount == "number" && (($4 = $3 + amount) === ($4 | 0) || $4 <= $MAX) ? $4 : $addX($3, amount));
     /* at site/src/rules/column.stet:42:51 */x2 >= 0 && (typeof x2 == "number" || x2 <= 72057594037927936n) ||  /* at site/src/rules/column.stet:42:51 */$stop($kindWhere, "site/src/rules/column.stet:42" + " (not a valid Size)" /* is a guard */);
     /* at site/src/rules/column.stet:42:51 */self.u = x2;
  }
};
// Declares ./site/src/rules/column.Column.take_loose
const column_Column_take_loose$e5x6xhmmy =  /* at site/src/rules/column.stet:46:1 take_loose */(self, sediment, wanted) => {
  let $1, $2, $3, $4;
   /* at site/src/rules/column.stet:47:3 */const x = ($1 = wanted, $2 =  /* at site/src/rules/column.stet:47:24 */column_Column_loose$fu2tq68x8(self, sediment), $1 < $2 ? $1 : $2);
   /* at site/src/rules/column.stet:48:3 */if (sediment === 1 /* sand */) {
     /* at site/src/rules/column.stet:48:26 */self.s = ($3 = self.s, typeof $3 == "number" && typeof x == "number" ? $3 - x : $subX($3, x));
     /* at site/src/rules/column.stet:49:3 */return x;
  }
   /* at site/src/rules/column.stet:48:51 */self.u = ($4 = self.u, typeof $4 == "number" && typeof x == "number" ? $4 - x : $subX($4, x));
   /* at site/src/rules/column.stet:49:3 */return x;
};
// Declares ./site/src/rules/column.Column.lay
const column_Column_lay$33pfkbzz9 =  /* at site/src/rules/column.stet:53:1 lay */(self, material, amount, century) => {
  let $1, $2, $3, $4, $5;
   /* at site/src/rules/column.stet:63:3 */if (amount !== 0) {
     /* at site/src/rules/column.stet:61:3 */self.r = ($1 = self.r, typeof $1 == "number" && typeof amount == "number" && (($2 = $1 + amount) === ($2 | 0) || $2 <= $MAX) ? $2 :  /* at site/src/rules/column.stet:61:1 */$add($1, amount, "site/src/rules/column.stet:61" /* is a guard */));
     /* at site/src/rules/column.stet:62:3 */const x = self.b;
     /* at site/src/rules/column.stet:62:3 */const x2 = x.length - 1;
     /* at site/src/rules/column.stet:63:3 */const x3 = x2 >= 0;
     /* at site/src/rules/column.stet:63:3 */L27: {
       /* at site/src/rules/column.stet:63:3 */if (x3) {
         /* at site/src/rules/column.stet:63:3 */const x4 = x[x2];
         /* at site/src/rules/column.stet:63:3 */if (x4.m === material && ($3 = x4.b, typeof century == "number" && typeof $3 == "number" ? century - $3 : $subX(century, $3)) < 120) {
           /* at site/src/rules/column.stet:64:5 */const x5 = ($4 = x4.h, typeof $4 == "number" && typeof amount == "number" && (($5 = $4 + amount) === ($5 | 0) || $5 <= $MAX) ? $5 : $addX($4, amount));
           /* at site/src/rules/column.stet:64:5 */x5 >= 0 && (typeof x5 == "number" || x5 <= 72057594037927936n) ||  /* at site/src/rules/column.stet:64:5 */$stop($kindWhere, "site/src/rules/column.stet:64" + " (not a valid Size)" /* is a guard */);
           /* at site/src/rules/column.stet:64:5 */x4.h = x5;
           /* at site/src/rules/column.stet:65:5 */x4.e = century;
           /* at site/src/rules/column.stet:63:3 */break L27;
        }
      }
       /* at site/src/rules/column.stet:67:5 */x.push({ m: material, h: amount, b: century, e: century });
    }
  }
};
// Declares ./site/src/rules/column.Column.chip
const column_Column_chip$90rffxlrm =  /* at site/src/rules/column.stet:72:1 chip */(self, wanted) => {
  let $1, $2;
   /* at site/src/rules/column.stet:79:3 */let x = self.b;
   /* at site/src/rules/column.stet:79:3 */const x2 = x.length - 1;
   /* at site/src/rules/column.stet:80:3 */if (x2 < 0)  /* at site/src/rules/column.stet:80:17 */return 0;
   /* at site/src/rules/column.stet:81:3 */const x3 = x[x2];
   /* at site/src/rules/column.stet:81:3 */const x4 = x3.h;
   /* at site/src/rules/column.stet:81:3 */const x5 = wanted < x4 ? wanted : x4;
   /* at site/src/rules/column.stet:82:3 */self.r = ($1 = self.r, typeof $1 == "number" && typeof x5 == "number" && (($2 = $1 - x5) === ($2 | 0) || $2 >= -$MAX) ? $2 :  /* at site/src/rules/column.stet:82:1 */$sub($1, x5, "site/src/rules/column.stet:82" /* is a guard */));
   /* at site/src/rules/column.stet:83:3 */x = self.b;
   /* at site/src/rules/column.stet:83:3 */if (x5 === x4) {
     /* at site/src/rules/column.stet:83:44 */x.length ? x.pop() : null;
     /* at site/src/rules/column.stet:84:3 */return x5;
  }
   /* at site/src/rules/column.stet:83:65 */x3.h = typeof x4 == "number" && typeof x5 == "number" ? x4 - x5 : $subX(x4, x5);
   /* at site/src/rules/column.stet:84:3 */return x5;
};
// Declares ./site/src/rules/column.Column.move_floor
const column_Column_move_floor$1j1016six =  /* at site/src/rules/column.stet:88:1 move_floor */(self, rise) => {
  let $1, $2, $3, $4;
   /* at site/src/rules/column.stet:91:3 */self.f = ($1 = self.f, typeof $1 == "number" && typeof rise == "number" && (($2 = $1 + rise) === ($2 | 0) || $2 <= $MAX && $2 >= -$MAX) ? $2 :  /* at site/src/rules/column.stet:91:1 */$add($1, rise, "site/src/rules/column.stet:91" /* is a guard */));
   /* at site/src/rules/column.stet:92:3 */self.r = ($3 = self.r, typeof $3 == "number" && typeof rise == "number" && (($4 = $3 + rise) === ($4 | 0) || $4 <= $MAX && $4 >= -$MAX) ? $4 :  /* at site/src/rules/column.stet:92:1 */$add($3, rise, "site/src/rules/column.stet:92" /* is a guard */));
};
// Declares ./site/src/rules/seabed.Seabed.new
const seabed_Seabed_new$hetebd8b1 =  /* at site/src/rules/seabed.stet:30:1 new */floors =>  /* at site/src/rules/seabed.stet:31:3 */({ c:  /* at site/src/rules/seabed.stet:31:21 */Slice_map$g9v8x3uel(floors, column_Column_new$btddkpw1b), b: { a: 0, r: 0, u: 0, s: 0, d: 0 }, w: 0, e: 0 });
// Declares ./site/src/rules/seabed.Seabed.depth
const seabed_Seabed_depth$2kaohtk7v =  /* at site/src/rules/seabed.stet:35:1 depth */(self, cell) => {
  let $1, $2, $3;
   /* at site/src/rules/seabed.stet:35:48 */return $1 = self.w, $2 =  /* at site/src/rules/seabed.stet:35:61 */column_Column_top$2egtrwq0l(self.c[cell] ??  /* at site/src/rules/seabed.stet:35:1 */$noItem("site/src/rules/seabed.stet:35" /* is a guard */)), typeof $1 == "number" && typeof $2 == "number" && (($3 = $1 - $2) === ($3 | 0) || $3 <= $MAX && $3 >= -$MAX) ? $3 :  /* at site/src/rules/seabed.stet:35:1 */$sub($1, $2, "site/src/rules/seabed.stet:35" /* is a guard */);
};
// Declares ./site/src/rules/seabed.Seabed.is_habitable
const seabed_Seabed_is_habitable$17hpypiku =  /* at site/src/rules/seabed.stet:37:1 is_habitable */(self, cell) => {
   /* at site/src/rules/seabed.stet:38:7 */const x =  /* at site/src/rules/seabed.stet:38:7 */seabed_Seabed_depth$2kaohtk7v(self, cell);
   /* at site/src/rules/seabed.stet:38:3 */return x > 0 && x <= 60000 && self.c[cell].s < 500;
};
// Declares ./site/src/rules/seabed.Seabed.grow
const seabed_Seabed_grow$8osb3bkyq =  /* at site/src/rules/seabed.stet:42:1 grow */(self, cell, wanted) => {
  let $1, $2, $3, $4, $5, $6;
   /* at site/src/rules/seabed.stet:56:10 */if ( /* at site/src/rules/seabed.stet:56:10 */seabed_Seabed_is_habitable$17hpypiku(self, cell)) {
     /* at site/src/rules/seabed.stet:57:3 */const x = ($1 = wanted, $2 =  /* at site/src/rules/seabed.stet:57:24 */seabed_Seabed_depth$2kaohtk7v(self, cell), $1 < $2 ? $1 : $2);
     /* at site/src/rules/seabed.stet:58:3 */column_Column_lay$33pfkbzz9(self.c[cell], 1 /* reef */, x, self.e);
     /* at site/src/rules/seabed.stet:59:3 */const x2 = self.b;
     /* at site/src/rules/seabed.stet:59:3 */x2.a = ($3 = x2.a, typeof $3 == "number" && (($4 = $3 + x) === ($4 | 0) || $4 <= $MAX) ? $4 :  /* at site/src/rules/seabed.stet:59:1 */$add($3, x, "site/src/rules/seabed.stet:59" /* is a guard */));
     /* at site/src/rules/seabed.stet:60:3 */x2.r = ($5 = x2.r, typeof $5 == "number" && (($6 = $5 + x) === ($6 | 0) || $6 <= $MAX) ? $6 :  /* at site/src/rules/seabed.stet:60:1 */$add($5, x, "site/src/rules/seabed.stet:60" /* is a guard */));
     /* at site/src/rules/seabed.stet:61:3 */return x;
  }
   /* at site/src/rules/seabed.stet:56:32 */return 0;
};
// Declares ./site/src/rules/seabed.Seabed.set_waterline
const seabed_Seabed_set_waterline$fhzd6iip5 =  /* at site/src/rules/seabed.stet:73:1 set_waterline */(self, height) =>  /* at site/src/rules/seabed.stet:76:3 */self.w = height;
// Declares ./site/src/rules/seabed.Seabed.pass_century
const seabed_Seabed_pass_century$a6zfrxdqw =  /* at site/src/rules/seabed.stet:79:1 pass_century */self => {
  let $1, $2;
   /* at site/src/rules/seabed.stet:82:3 */const x = ($1 = self.e, typeof $1 == "number" && (($2 = $1 + 1) === ($2 | 0) || $2 <= $MAX) ? $2 : $addX($1, 1));
   /* at site/src/rules/seabed.stet:82:3 */x >= 0 && (typeof x == "number" || x <= 72057594037927936n) ||  /* at site/src/rules/seabed.stet:82:3 */$stop($kindWhere, "site/src/rules/seabed.stet:82" + " (not a valid Size)" /* is a guard */);
   /* at site/src/rules/seabed.stet:82:3 */self.e = x;
};
// Declares ./site/src/rules/seabed.Seabed.shatter
const seabed_Seabed_shatter$jn08ztoig =  /* at site/src/rules/seabed.stet:87:1 shatter */(self, cell, wanted) => {
  let $1, $2, $3, $4;
   /* at site/src/rules/seabed.stet:91:3 */const x = self.c;
   /* at site/src/rules/seabed.stet:91:3 */const x2 = x[cell] ??  /* at site/src/rules/seabed.stet:91:1 */$noItem("site/src/rules/seabed.stet:91" /* is a guard */);
   /* at site/src/rules/seabed.stet:93:3 */const x3 =  /* at site/src/rules/seabed.stet:92:14 */column_Column_bedrock$7bg042pux(x2);
   /* at site/src/rules/seabed.stet:93:3 */if (x3 !== 0 /* basalt */) {
     /* at site/src/rules/seabed.stet:94:12 */const x4 =  /* at site/src/rules/seabed.stet:94:12 */column_Column_chip$90rffxlrm(x2, wanted);
     /* at site/src/rules/seabed.stet:95:3 */column_Column_add_loose$3wtemaprv(x[cell], x3 === 3 /* sand */ ? 1 /* sand */ : 0 /* rubble */, x4);
     /* at site/src/rules/seabed.stet:95:3 */if (x3 === 1 /* reef */) {
       /* at site/src/rules/seabed.stet:97:5 */const x5 = self.b;
       /* at site/src/rules/seabed.stet:97:5 */x5.r = ($1 = x5.r, typeof $1 == "number" && typeof x4 == "number" && (($2 = $1 - x4) === ($2 | 0) || $2 >= -$MAX) ? $2 :  /* at site/src/rules/seabed.stet:97:1 */$sub($1, x4, "site/src/rules/seabed.stet:97" /* is a guard */));
       /* at site/src/rules/seabed.stet:98:5 */x5.u = ($3 = x5.u, typeof $3 == "number" && typeof x4 == "number" && (($4 = $3 + x4) === ($4 | 0) || $4 <= $MAX) ? $4 :  /* at site/src/rules/seabed.stet:98:1 */$add($3, x4, "site/src/rules/seabed.stet:98" /* is a guard */));
    }
  }
};
// Declares ./site/src/rules/seabed.Seabed.grind
const seabed_Seabed_grind$ix682p7jz =  /* at site/src/rules/seabed.stet:103:1 grind */(self, cell, wanted) => {
  let $1, $2, $3, $4;
   /* at site/src/rules/seabed.stet:106:12 */const x = self.c;
   /* at site/src/rules/seabed.stet:106:12 */const x2 =  /* at site/src/rules/seabed.stet:106:12 */column_Column_take_loose$e5x6xhmmy(x[cell] ??  /* at site/src/rules/seabed.stet:106:1 */$noItem("site/src/rules/seabed.stet:106" /* is a guard */), 0 /* rubble */, wanted);
   /* at site/src/rules/seabed.stet:107:3 */column_Column_add_loose$3wtemaprv(x[cell], 1 /* sand */, x2);
   /* at site/src/rules/seabed.stet:108:3 */const x3 = self.b;
   /* at site/src/rules/seabed.stet:108:3 */x3.u = ($1 = x3.u, typeof $1 == "number" && typeof x2 == "number" && (($2 = $1 - x2) === ($2 | 0) || $2 >= -$MAX) ? $2 :  /* at site/src/rules/seabed.stet:108:1 */$sub($1, x2, "site/src/rules/seabed.stet:108" /* is a guard */));
   /* at site/src/rules/seabed.stet:109:3 */x3.s = ($3 = x3.s, typeof $3 == "number" && typeof x2 == "number" && (($4 = $3 + x2) === ($4 | 0) || $4 <= $MAX) ? $4 :  /* at site/src/rules/seabed.stet:109:1 */$add($3, x2, "site/src/rules/seabed.stet:109" /* is a guard */));
};
// Declares ./site/src/rules/seabed.Seabed.carry
const seabed_Seabed_carry$ajltznz4e =  /* at site/src/rules/seabed.stet:112:1 carry */(self, sediment, from, to, wanted) => {
   /* at site/src/rules/seabed.stet:115:12 */const x = self.c;
   /* at site/src/rules/seabed.stet:115:12 */const x2 = x.length;
   /* at site/src/rules/seabed.stet:115:12 */const x3 =  /* at site/src/rules/seabed.stet:115:12 */column_Column_take_loose$e5x6xhmmy(x[from] ??  /* at site/src/rules/seabed.stet:115:1 */$noItem("site/src/rules/seabed.stet:115" /* is a guard */), sediment, wanted);
   /* at site/src/rules/seabed.stet:116:3 */to < x2 ||  /* at site/src/rules/seabed.stet:116:3 */$stop($kindIndex, "site/src/rules/seabed.stet:116" /* is a guard */);
   /* at site/src/rules/seabed.stet:116:3 */column_Column_add_loose$3wtemaprv(x[to], sediment, x3);
};
// Declares ./site/src/rules/seabed.Seabed.spill
const seabed_Seabed_spill$gu79y2re4 =  /* at site/src/rules/seabed.stet:120:1 spill */(self, sediment, cell, wanted) => {
  let $1, $2, $3, $4, $5, $6;
   /* at site/src/rules/seabed.stet:123:12 */const x =  /* at site/src/rules/seabed.stet:123:12 */column_Column_take_loose$e5x6xhmmy(self.c[cell] ??  /* at site/src/rules/seabed.stet:123:1 */$noItem("site/src/rules/seabed.stet:123" /* is a guard */), sediment, wanted);
   /* at site/src/rules/seabed.stet:124:3 */if (sediment === 1 /* sand */) {
     /* at site/src/rules/seabed.stet:124:26 */const x2 = self.b;
     /* at site/src/rules/seabed.stet:124:26 */x2.s = ($1 = x2.s, typeof $1 == "number" && typeof x == "number" && (($2 = $1 - x) === ($2 | 0) || $2 >= -$MAX) ? $2 :  /* at site/src/rules/seabed.stet:124:1 */$sub($1, x, "site/src/rules/seabed.stet:124" /* is a guard */));
  } else {
     /* at site/src/rules/seabed.stet:124:58 */const x3 = self.b;
     /* at site/src/rules/seabed.stet:124:58 */x3.u = ($3 = x3.u, typeof $3 == "number" && typeof x == "number" && (($4 = $3 - x) === ($4 | 0) || $4 >= -$MAX) ? $4 :  /* at site/src/rules/seabed.stet:124:1 */$sub($3, x, "site/src/rules/seabed.stet:124" /* is a guard */));
  }
   /* at site/src/rules/seabed.stet:125:3 */const x4 = self.b;
   /* at site/src/rules/seabed.stet:125:3 */const x5 = ($5 = x4.d, typeof $5 == "number" && typeof x == "number" && (($6 = $5 + x) === ($6 | 0) || $6 <= $MAX) ? $6 : $addX($5, x));
   /* at site/src/rules/seabed.stet:125:3 */x5 >= 0 && (typeof x5 == "number" || x5 <= 72057594037927936n) ||  /* at site/src/rules/seabed.stet:125:3 */$stop($kindWhere, "site/src/rules/seabed.stet:125" + " (not a valid Size)" /* is a guard */);
   /* at site/src/rules/seabed.stet:125:3 */x4.d = x5;
};
// Declares ./site/src/rules/seabed.Seabed.cement
const seabed_Seabed_cement$965sc98cp =  /* at site/src/rules/seabed.stet:129:1 cement */(self, sediment, cell, wanted) => {
   /* at site/src/rules/seabed.stet:132:12 */const x = self.c;
   /* at site/src/rules/seabed.stet:132:12 */const x2 =  /* at site/src/rules/seabed.stet:132:12 */column_Column_take_loose$e5x6xhmmy(x[cell] ??  /* at site/src/rules/seabed.stet:132:1 */$noItem("site/src/rules/seabed.stet:132" /* is a guard */), sediment, wanted);
   /* at site/src/rules/seabed.stet:133:3 */column_Column_lay$33pfkbzz9(x[cell], sediment === 1 /* sand */ ? 3 /* sand */ : 2 /* rubble */, x2, self.e);
};
// Declares ./site/src/rules/seabed.Seabed.quarry
const seabed_Seabed_quarry$ji1ob8ocv =  /* at site/src/rules/seabed.stet:152:1 quarry */(self, cell, wanted) => {
   /* at site/src/rules/seabed.stet:155:3 */const x = self.c[cell] ??  /* at site/src/rules/seabed.stet:155:1 */$noItem("site/src/rules/seabed.stet:155" /* is a guard */);
  if (x.b.length === 0) {
     /* at site/src/rules/seabed.stet:157:5 */column_Column_move_floor$1j1016six(x, typeof wanted == "number" ? 0 - wanted : $subX(0, wanted));
  } else /* at site/src/rules/seabed.stet:156:3 */if ( /* at site/src/rules/seabed.stet:158:13 */column_Column_bedrock$7bg042pux(x) === 0 /* basalt */) {
     /* at site/src/rules/seabed.stet:159:9 */column_Column_chip$90rffxlrm(x, wanted);
  }
};
// Declares ./site/src/world.World.new
const world_World_new$mdhweyxo0 =  /* at site/src/world.stet:23:1 new */seed => {
   /* at site/src/world.stet:24:10 */const x =  /* at site/src/world.stet:24:10 */seabed_Seabed_new$hetebd8b1( /* at site/src/world.stet:24:17 */volcano_floors$i61wz519m(seed));
   /* at site/src/world.stet:25:11 */const x2 =  /* at site/src/world.stet:25:11 */sea_Sea_new$aa32r0kqo(x, { f: 60, s: 1 });
   /* at site/src/world.stet:26:17 */const x3 =  /* at site/src/world.stet:26:17 */land_Land_new$4ncfzqdvl(x2.d);
   /* at site/src/world.stet:26:3 */return { s: x, e: x2, c:  /* at site/src/world.stet:26:70 */coral_Coral_new$ll09a2vba(seed), l: x3, u:  /* at site/src/world.stet:26:89 */surf_Surf_new$jzjltup9s(seed), w: { f: 60, s: 1 } };
};
// Declares ./site/src/world.World.step
const world_World_step$3mbgmiwts =  /* at site/src/world.stet:29:1 step */self => {
  let $1, $2;
   /* at site/src/world.stet:30:3 */seabed_Seabed_pass_century$a6zfrxdqw(self.s);
   /* at site/src/world.stet:31:3 */const x = self.s;
   /* at site/src/world.stet:31:3 */seabed_Seabed_set_waterline$fhzd6iip5(x, ($1 = x.e, typeof $1 == "number" && ($2 = $1 * 80) <= $MAX ? $2 : $mulX($1, 80)));
   /* at site/src/world.stet:32:3 */sea_Sea_step$912m42d1i(self.e, self.w);
   /* at site/src/world.stet:33:3 */coral_Coral_step$ftepb0rre(self.c, self.s, self.e);
   /* at site/src/world.stet:34:3 */surf_Surf_step$4o666na7u(self.u, self.s, self.e, self.c.c);
   /* at site/src/world.stet:35:3 */slopes_step$96a1sj58y(self.s, self.e.d);
   /* at site/src/world.stet:36:3 */land_Land_step$aldi9ljuh(self.l, self.s, self.e);
   /* at site/src/world.stet:37:3 */sea_Sea_sound$eoxg7zqqw(self.e, self.s);
};
// Declares std/gpu.Buffer.each_in_page
const Buffer_eachInPage$lgjexzyu1 = (self, self_lags, heading_x, heading_y, depths, width) => {
  $$gpu__gpu$unshare(self);
  $$gpu__gpu$compute(["KVF9pUpG739bJGXHeMh7cw==", "fn run(i:i32){_= &sent;_= &b0;_= &b1;_= &b2;var $:f32;let $=u32(i);let $=u32(sent.a3);let $=i32((hidden($3)%$2));let $=i32((hidden($4)/$3));let $=sent.a4-1i;let $=min($3,$2)*sent.a5;let $=sent.a5-1i;let $=b1[($3+max(min(($6-1i),$2),0i))];let $=b1[($4+min(($7+1i),$3))];let $=min(($3-sent.a1),($2+sent.a1));let $=min($9,$5);let $=b1[((max(min(($9-1i),$8),0i)*sent.a5)+$2)];let $=b1[((min(($10+1i),$9)*sent.a5)+$3)];let $=min(($3-sent.a2),($2+sent.a2));let $=(min($12,159i)*160i)+min($13,159i);check((u32($1)<u32(sent.a6)));let $=b2[$2];let $=max((($2-30f)/(-30f)),0f);let $=min($2,1f);let $=1f+(1.3f*(($2*$2)*(3f-(2f*$2))));if!bool(($17==0i)&(0.3f<sent.a1)){let $=bool((bool(($17==0i)&(0.3f<sent.a2))!=true)&bool((bool(($18==159i)&(sent.a1<(-0.3f)))!=true)&(bool(($17==159i)&(sent.a2<(-0.3f)))!=true)));if $1{let $=abs(($12-$8));if!($3<=$1){$22=((($12+$8)+sqrt((((2f*$3)*$3)-($1*$1))))*0.5f);}else{$22=(min($12,$8)+$3);}}else{$22=0f;}}else{$22=0f;}b0[i]=$22;return;}override width:u32;override groups_in_row:u32;@compute@workgroup_size(width)fn main(@builtin(global_invocation_id)id:vec3u){let i=i32(id.x+id.y*groups_in_row*width);if i<sent.a0{run(i);}if stopped!=0{textureStore(reports,vec2(0),vec4(19));}}var<private>stopped:u32;fn check(passes:bool){stopped|=u32(!passes);}fn hidden(dividend:u32)->u32{return dividend^sent_zero();}fn sent_zero()->u32{return sent.a7;}struct Sent{a0:i32,a1:f32,a2:f32,a3:i32,a4:i32,a5:i32,a6:i32,a7:u32}@group(0)@binding(0)var<uniform> sent:Sent;@group(0)@binding(1)var<storage, read_write> b0:array<f32#1>;@group(0)@binding(2)var<storage> b1:array<f32#2>;@group(0)@binding(3)var<storage> b2:array<f32#3>;@group(0)@binding(4)var reports:texture_storage_2d<r32sint,write>;"], self.size, [], 19, [$$gpu__gpu$lend(8, ($at, $f32, $i32) => ($i32[$at] = $$gpu__gpu_values$fitted(self.size), $f32[$at + 1 | 0] = heading_x, $f32[$at + 2 | 0] = heading_y, $i32[$at + 3 | 0] = $$gpu__gpu_values$fitted(width), $i32[$at + 4 | 0] = $$gpu__gpu_values$fitted(self_lags.height), $i32[$at + 5 | 0] = $$gpu__gpu_values$fitted(self_lags.width), $i32[$at + 6 | 0] = $$gpu__gpu_values$fitted(depths.v.size), $i32[$at + 7 | 0] = 0)), self, self_lags.cells, depths.v, $$gpu__gpu$status()]);
};
// Declares std/gpu.Buffer.each_in_page
const Buffer_eachInPage$8jwj0l4m4 = (self, sand, rubble, basalt, coral, share, width) => {
  $$gpu__gpu$unshare(self);
  $$gpu__gpu$compute(["mI5JkhMKm2+8ScYWH/II9g==", "fn run(i:i32){_= &sent;_= &b0;_= &b1;_= &b2;_= &b3;_= &b4;let $=i*4i;let $=b0[$2];let $=$3+1i;let $=b0[$2];let $=$5+2i;let $=b0[$2];let $=$7+3i;let $=b0[$2];let $=u32(i);let $=u32(sent.a2);let $=(min(i32((hidden($3)/$2)),159i)*160i)+min(i32((hidden($3)%$2)),159i);check((u32($1)<u32(sent.a3)));let $=b1[$2];check((u32($2)<u32(sent.a4)));let $=b2[$3];check((u32($3)<u32(sent.a5)));let $=b3[$4];check((u32($4)<u32(sent.a6)));let $=b4[$5];b0[$15]=($14+(($4-$14)*sent.a1));b0[$13]=($12+(($3-$12)*sent.a1));b0[$11]=($10+(($2-$10)*sent.a1));b0[$9]=($8+(($1-$8)*sent.a1));return;}override width:u32;override groups_in_row:u32;@compute@workgroup_size(width)fn main(@builtin(global_invocation_id)id:vec3u){let i=i32(id.x+id.y*groups_in_row*width);if i<sent.a0{run(i);}if stopped!=0{textureStore(reports,vec2(0),vec4(17));}}var<private>stopped:u32;fn check(passes:bool){stopped|=u32(!passes);}fn hidden(dividend:u32)->u32{return dividend^sent_zero();}fn sent_zero()->u32{return sent.a7;}struct Sent{a0:i32,a1:f32,a2:i32,a3:i32,a4:i32,a5:i32,a6:i32,a7:u32}@group(0)@binding(0)var<uniform> sent:Sent;@group(0)@binding(1)var<storage, read_write> b0:array<f32#1>;@group(0)@binding(2)var<storage> b1:array<f32#2>;@group(0)@binding(3)var<storage> b2:array<f32#3>;@group(0)@binding(4)var<storage> b3:array<f32#4>;@group(0)@binding(5)var<storage> b4:array<f32#5>;@group(0)@binding(6)var reports:texture_storage_2d<r32sint,write>;"], self.size, [], 17, [$$gpu__gpu$lend(8, ($at, $f32, $i32) => ($i32[$at] = $$gpu__gpu_values$fitted(self.size), $f32[$at + 1 | 0] = share, $i32[$at + 2 | 0] = $$gpu__gpu_values$fitted(width), $i32[$at + 3 | 0] = $$gpu__gpu_values$fitted(sand.v.size), $i32[$at + 4 | 0] = $$gpu__gpu_values$fitted(rubble.v.size), $i32[$at + 5 | 0] = $$gpu__gpu_values$fitted(basalt.v.size), $i32[$at + 6 | 0] = $$gpu__gpu_values$fitted(coral.v.size), $i32[$at + 7 | 0] = 0)), self, sand.v, rubble.v, basalt.v, coral.v, $$gpu__gpu$status()]);
};
// Declares std/gpu.Buffer.each_in_page
const Buffer_eachInPage2$8jwj0l4m4 = (self, plants, streams, share, width) => {
  $$gpu__gpu$unshare(self);
  $$gpu__gpu$compute(["EmNdB1+Owkm94GPKboXNKA==", "fn run(i:i32){_= &sent;_= &b0;_= &b1;_= &b2;let $=i*4i;let $=b0[$2];let $=$3+1i;let $=b0[$2];let $=$5+2i;let $=b0[$2];let $=$7+3i;let $=b0[$2];let $=u32(i);let $=u32(sent.a2);let $=(min(i32((hidden($3)/$2)),159i)*160i)+min(i32((hidden($3)%$2)),159i);check((u32($1)<u32(sent.a3)));let $=b1[$2];check((u32($2)<u32(sent.a4)));let $=b2[$3];let $=max(sqrt(($2/150f)),0f);let $=min($2,1f);b0[$15]=($14+(($4-$14)*sent.a1));b0[$13]=($12+(($1-$12)*sent.a1));b0[$11]=($10+((0f-$10)*sent.a1));b0[$9]=($8+((0f-$8)*sent.a1));return;}override width:u32;override groups_in_row:u32;@compute@workgroup_size(width)fn main(@builtin(global_invocation_id)id:vec3u){let i=i32(id.x+id.y*groups_in_row*width);if i<sent.a0{run(i);}if stopped!=0{textureStore(reports,vec2(0),vec4(17));}}var<private>stopped:u32;fn check(passes:bool){stopped|=u32(!passes);}fn hidden(dividend:u32)->u32{return dividend^sent_zero();}fn sent_zero()->u32{return sent.a5;}struct Sent{a0:i32,a1:f32,a2:i32,a3:i32,a4:i32,a5:u32}@group(0)@binding(0)var<uniform> sent:Sent;@group(0)@binding(1)var<storage, read_write> b0:array<f32#1>;@group(0)@binding(2)var<storage> b1:array<f32#2>;@group(0)@binding(3)var<storage> b2:array<f32#3>;@group(0)@binding(4)var reports:texture_storage_2d<r32sint,write>;"], self.size, [], 17, [$$gpu__gpu$lend(6, ($at, $f32, $i32) => ($i32[$at] = $$gpu__gpu_values$fitted(self.size), $f32[$at + 1 | 0] = share, $i32[$at + 2 | 0] = $$gpu__gpu_values$fitted(width), $i32[$at + 3 | 0] = $$gpu__gpu_values$fitted(plants.v.size), $i32[$at + 4 | 0] = $$gpu__gpu_values$fitted(streams.v.size), $i32[$at + 5 | 0] = 0)), self, plants.v, streams.v, $$gpu__gpu$status()]);
};
// Declares std/gpu.Buffer.each_in_page
const Buffer_eachInPage3$8jwj0l4m4 = (self, energy, lags, murk, scour, share, width) => {
  $$gpu__gpu$unshare(self);
  $$gpu__gpu$compute(["tNjIi0HW6fywWtdUvdPZug==", "fn run(i:i32){_= &sent;_= &b0;_= &b1;_= &b2;_= &b3;_= &b4;let $=i*4i;let $=b0[$2];let $=$3+1i;let $=b0[$2];let $=$5+2i;let $=b0[$2];let $=$7+3i;let $=b0[$2];let $=u32(i);let $=u32(sent.a2);let $=i32((hidden($3)%$2));let $=i32((hidden($4)/$3));let $=(min($2,159i)*160i)+min($3,159i);check((u32($1)<u32(sent.a3)));let $=b1[$2];let $=b2[((min($4,(sent.a4-1i))*sent.a5)+min($5,(sent.a5-1i)))];check((u32($3)<u32(sent.a6)));let $=b3[$4];check((u32($4)<u32(sent.a7)));let $=b4[$5];b0[$17]=($16+(($4-$16)*sent.a1));b0[$15]=($14+(($3-$14)*sent.a1));b0[$13]=($12+(($2-$12)*sent.a1));b0[$11]=($10+(($1-$10)*sent.a1));return;}override width:u32;override groups_in_row:u32;@compute@workgroup_size(width)fn main(@builtin(global_invocation_id)id:vec3u){let i=i32(id.x+id.y*groups_in_row*width);if i<sent.a0{run(i);}if stopped!=0{textureStore(reports,vec2(0),vec4(17));}}var<private>stopped:u32;fn check(passes:bool){stopped|=u32(!passes);}fn hidden(dividend:u32)->u32{return dividend^sent_zero();}fn sent_zero()->u32{return sent.a8;}struct Sent{a0:i32,a1:f32,a2:i32,a3:i32,a4:i32,a5:i32,a6:i32,a7:i32,a8:u32}@group(0)@binding(0)var<uniform> sent:Sent;@group(0)@binding(1)var<storage, read_write> b0:array<f32#1>;@group(0)@binding(2)var<storage> b1:array<f32#2>;@group(0)@binding(3)var<storage> b2:array<f32#3>;@group(0)@binding(4)var<storage> b3:array<f32#4>;@group(0)@binding(5)var<storage> b4:array<f32#5>;@group(0)@binding(6)var reports:texture_storage_2d<r32sint,write>;"], self.size, [], 17, [$$gpu__gpu$lend(9, ($at, $f32, $i32) => ($i32[$at] = $$gpu__gpu_values$fitted(self.size), $f32[$at + 1 | 0] = share, $i32[$at + 2 | 0] = $$gpu__gpu_values$fitted(width), $i32[$at + 3 | 0] = $$gpu__gpu_values$fitted(energy.v.size), $i32[$at + 4 | 0] = $$gpu__gpu_values$fitted(lags.height), $i32[$at + 5 | 0] = $$gpu__gpu_values$fitted(lags.width), $i32[$at + 6 | 0] = $$gpu__gpu_values$fitted(murk.v.size), $i32[$at + 7 | 0] = $$gpu__gpu_values$fitted(scour.v.size), $i32[$at + 8 | 0] = 0)), self, energy.v, lags.cells, murk.v, scour.v, $$gpu__gpu$status()]);
};
// Declares std/gpu.Buffer.each_in_page
const Buffer_eachInPage4$8jwj0l4m4 = (self, depths, share, width) => {
  $$gpu__gpu$unshare(self);
  $$gpu__gpu$compute(["+JjTaqFlzgYcwiaz62XI0A==", "fn run(i:i32){_= &sent;_= &b0;_= &b1;var $:f32;var $:i32;let $=i*4i;let $=b0[$2];let $=$3+1i;let $=b0[$2];let $=$5+2i;let $=b0[$2];let $=$7+3i;let $=b0[$2];let $=u32(i);let $=u32(sent.a2);let $=i32((hidden($3)%$2));let $=i32((hidden($4)/$3));let $=min($2,159i)*160i;let $=$2+max(min(($4-1i),159i),0i);check((u32($1)<u32(sent.a3)));let $=b1[$2];let $=$4+min(($6+1i),159i);check((u32($1)<u32(sent.a3)));let $=b1[$2];let $=($4-$2)/120f;let $=min($9,159i);let $=b1[((max(min(($9-1i),159i),0i)*160i)+$2)];let $=(min(($10+1i),159i)*160i)+$3;check((u32($1)<u32(sent.a3)));let $=b1[$2];let $=($4-$2)/120f;let $=$12+$6;let $=b1[$2];let $= -$2;let $=log((1f+(abs($2)/3f)));let $=select(select(0f,(-1f),($3<0f)),1f,(0f<$3))*$2;check((u32($5)<u32(sent.a3)));let $=min($5,0f);$31=0f;$30=1i;for(var turn=0u;turn<4294967295;turn++){if!($30<12i){break;}let $=(max(min(($19-$31),159i),0i)*160i)+max(min(($20-$31),159i),0i);check((u32($1)<u32(sent.a3)));let $=b1[$2];$33=max($33,(($3-$1)/f32($32)));$32=($32+1i);continue;}let $=max((($34-16f)/(-11f)),0f);let $=min($2,1f);b0[$33]=($32+(($6-$32)*sent.a1));b0[$31]=($30+(($16-$30)*sent.a1));b0[$29]=($28+(($11-$28)*sent.a1));b0[$27]=($26+(((($1*$1)*(3f-(2f*$1)))-$26)*sent.a1));return;}override width:u32;override groups_in_row:u32;@compute@workgroup_size(width)fn main(@builtin(global_invocation_id)id:vec3u){let i=i32(id.x+id.y*groups_in_row*width);if i<sent.a0{run(i);}if stopped!=0{textureStore(reports,vec2(0),vec4(17));}}var<private>stopped:u32;fn check(passes:bool){stopped|=u32(!passes);}fn hidden(dividend:u32)->u32{return dividend^sent_zero();}fn sent_zero()->u32{return sent.a4;}struct Sent{a0:i32,a1:f32,a2:i32,a3:i32,a4:u32}@group(0)@binding(0)var<uniform> sent:Sent;@group(0)@binding(1)var<storage, read_write> b0:array<f32#1>;@group(0)@binding(2)var<storage> b1:array<f32#2>;@group(0)@binding(3)var reports:texture_storage_2d<r32sint,write>;"], self.size, [], 17, [$$gpu__gpu$lend(5, ($at, $f32, $i32) => ($i32[$at] = $$gpu__gpu_values$fitted(self.size), $f32[$at + 1 | 0] = share, $i32[$at + 2 | 0] = $$gpu__gpu_values$fitted(width), $i32[$at + 3 | 0] = $$gpu__gpu_values$fitted(depths.v.size), $i32[$at + 4 | 0] = 0)), self, depths.v, $$gpu__gpu$status()]);
};
// Declares std/gpu.Buffer.filled_in_page
const gpu_Buffer_filled_in_page$2us8i9s7e = (size, item) => $$gpu__gpu_values$filledBuffer([item], 1, Float32Array, $$gpu__gpu_values$fitted(size));
// Declares std/gpu.Buffer.filled_in_page
const gpu_Buffer_filled_in_page$3zsytdgbx = (size, item) => $$gpu__gpu_values$filledBuffer([item], 4, ($item, $at, $f32, $i32) => ($f32[$at] = $item.r, $f32[$at + 1 | 0] = $item.g, $f32[$at + 2 | 0] = $item.b, $f32[$at + 3 | 0] = $item.a), $$gpu__gpu_values$fitted(size));
// Declares std/gpu.Buffer.of_in_page
const gpu_Buffer_of_in_page$c06pcs7rl = items => $$gpu__gpu_values$upload(items, 1, Float32Array);
// Declares std/gpu.lost_in_page
const gpu_lost_in_page$jho5mu436 = function* () {
  yield ($$routines__routines$endIfStopped(), $$gpu__gpu$lost());
};
// Declares std/gpu.start_in_page
const gpu_start_in_page$4h3rqdpcm = function* () {
  return yield ($$routines__routines$endIfStopped(), $$gpu__gpu$start());
};
// Declares std/page/graphics.Frame.new
const graphics_Frame_new$57f2dozav = canvas => {
  const x = graphics_screen_of$9w4lozail(canvas);
  return { width: x.width, height: x.height, screen: x, textureCount: 0 };
};
// Declares std/page/graphics.Frame.render_to_screen
const Frame_renderToScreen$5i7g2n1r6 = (self, background, draw) => {
  const x = self.screen;
  graphics_show_on_canvas$az4jg7mr1(x, false);
  render$5i7g2n1r6(x, { r: background.r, g: background.g, b: background.b, a: 1 }, draw);
};
// Declares std/page/graphics.Grid.filled
const graphics_Grid_filled$6qfuf5fga = (width, height, value) => ({ width, height, cells: gpu_Buffer_filled_in_page$2us8i9s7e(width * height, value) });
// Declares std/page/graphics.Grid.filled
const graphics_Grid_filled$ijtxus75n = (width, height, value) => ({ width, height, cells: gpu_Buffer_filled_in_page$3zsytdgbx(width * height, value) });
// Declares std/page/graphics.Grid.update
const Grid_update$lgjexzyu1 = (self, self_lags, heading_x, heading_y, depths) => Buffer_eachInPage$lgjexzyu1(self.cells, self_lags, heading_x, heading_y, depths, self.width);
// Declares std/page/graphics.Grid.update
const Grid_update$8jwj0l4m4 = (self, sand, rubble, basalt, coral, share) => Buffer_eachInPage$8jwj0l4m4(self.cells, sand, rubble, basalt, coral, share, self.width);
// Declares std/page/graphics.Grid.update
const Grid_update2$8jwj0l4m4 = (self, plants, streams, share) => Buffer_eachInPage2$8jwj0l4m4(self.cells, plants, streams, share, self.width);
// Declares std/page/graphics.Grid.update
const Grid_update3$8jwj0l4m4 = (self, energy, lags, murk, scour, share) => Buffer_eachInPage3$8jwj0l4m4(self.cells, energy, lags, murk, scour, share, self.width);
// Declares std/page/graphics.Grid.update
const Grid_update4$8jwj0l4m4 = (self, depths, share) => Buffer_eachInPage4$8jwj0l4m4(self.cells, depths, share, self.width);
// Declares std/page/graphics.RenderPass.cover
const RenderPass_cover$5i7g2n1r6 = (self, blend, depth, maps, scene) => {
  const x = self.camera;
  RenderPass_drawShapes$5i7g2n1r6(self, 3 /* triangles */, 3, 1, blend, depth, null, 1 /* instances */, maps, scene, x.topLeft, x.size);
};
// Declares std/page/graphics.RenderPass.draw_shapes
const RenderPass_drawShapes$5i7g2n1r6 = (self, primitive, vertexCount, instanceCount, blend, depth, onlyFirst, limited, maps, scene, camera_topLeft, camera_size) => $$gpu__gpu$draw(["xX2AxmobwtPvdL69t/Ru+w==", "struct Corner{@builtin(position)position:vec4f,@location(0)f0:vec4f}struct Output{@location(0)color0:vec4f}var<private>corner:Corner;var<private>output:Output;fn run_vertex(i:i32,instance:i32){let $=f32((i&1i))*2f;let $=f32((i&2i));corner.position[0]=(($2*2f)-1f);corner.position[1]=(1f-($1*2f));corner.position[2]=0f;corner.position[3]=1f;corner.f0[0]=$2;corner.f0[1]=$1;return;}fn run_fragment(){_= &sent;_=b0;_=b0_s;_=b1;_=b1_s;_=b2;_=b2_s;_=b3;_=b3_s;var $:f32;var $:f32;var $:f32;var $:f32;var $:f32;var $:f32;var $:f32;let $=sent.a2+(corner.f0[0]*sent.a0);let $=sent.a3+(corner.f0[1]*sent.a1);let $=f7_taps($3);let $=$2[0];let $=$3[1];let $=$4[2];let $=f7_taps($6);let $=$2[0];let $=$3[1];let $=$4[2];let $=textureSampleLevel(b0,b0_s,vec2f($8,$4),0f);let $=$2[0];let $=$3[1];let $=$4[2];let $=$5[3];let $=textureSampleLevel(b0,b0_s,vec2f($12,$9),0f);let $=$6+(($2[0]-$6)*$12);let $=$6+(($3[1]-$6)*$13);let $=$6+(($4[2]-$6)*$14);let $=$6+(($5[3]-$6)*$15);let $=textureSampleLevel(b0,b0_s,vec2f($18,$13),0f);let $=$2[0];let $=$3[1];let $=$4[2];let $=$5[3];let $=textureSampleLevel(b0,b0_s,vec2f($22,$18),0f);let $=$11+((($6+(($2[0]-$6)*$22))-$11)*$18);let $=$11+((($6+(($3[1]-$6)*$23))-$11)*$19);let $=$11+((($6+(($4[2]-$6)*$24))-$11)*$20);let $=$11+((($6+(($5[3]-$6)*$25))-$11)*$21);let $=f7_taps($31);let $=$2[0];let $=$3[1];let $=$4[2];let $=f7_taps($34);let $=$2[0];let $=$3[1];let $=$4[2];let $=textureSampleLevel(b1,b1_s,vec2f($8,$4),0f);let $=$2[0];let $=$3[1];let $=$4[2];let $=$5[3];let $=textureSampleLevel(b1,b1_s,vec2f($12,$9),0f);let $=$6+(($2[0]-$6)*$12);let $=$6+(($3[1]-$6)*$13);let $=$6+(($4[2]-$6)*$14);let $=$6+(($5[3]-$6)*$15);let $=textureSampleLevel(b1,b1_s,vec2f($18,$13),0f);let $=$2[0];let $=$3[1];let $=$4[2];let $=$5[3];let $=textureSampleLevel(b1,b1_s,vec2f($22,$18),0f);let $=$11+((($6+(($2[0]-$6)*$22))-$11)*$18);let $=$11+((($6+(($3[1]-$6)*$23))-$11)*$19);let $=$11+((($6+(($4[2]-$6)*$24))-$11)*$20);let $=$11+((($6+(($5[3]-$6)*$25))-$11)*$21);let $=f7_taps($59);let $=$2[0];let $=$3[1];let $=$4[2];let $=f7_taps($62);let $=$2[0];let $=$3[1];let $=$4[2];let $=textureSampleLevel(b2,b2_s,vec2f($8,$4),0f);let $=$2[0];let $=$3[1];let $=$4[2];let $=$5[3];let $=textureSampleLevel(b2,b2_s,vec2f($12,$9),0f);let $=$6+(($2[0]-$6)*$12);let $=$6+(($3[1]-$6)*$13);let $=$6+(($4[2]-$6)*$14);let $=$6+(($5[3]-$6)*$15);let $=textureSampleLevel(b2,b2_s,vec2f($18,$13),0f);let $=$2[0];let $=$3[1];let $=$4[2];let $=$5[3];let $=textureSampleLevel(b2,b2_s,vec2f($22,$18),0f);let $=$9+((($4+(($2[2]-$4)*$22))-$9)*$18);let $=$9+((($4+(($3[3]-$4)*$23))-$9)*$19);let $=f7_taps($85);let $=$2[0];let $=$3[1];let $=$4[2];let $=f7_taps($88);let $=$2[0];let $=$3[1];let $=$4[2];let $=textureSampleLevel(b3,b3_s,vec2f($8,$4),0f);let $=$2[0];let $=$3[1];let $=textureSampleLevel(b3,b3_s,vec2f($10,$7),0f);let $=$4+(($2[0]-$4)*$10);let $=$4+(($3[1]-$4)*$11);let $=textureSampleLevel(b3,b3_s,vec2f($14,$9),0f);let $=$2[0];let $=$3[1];let $=textureSampleLevel(b3,b3_s,vec2f($16,$12),0f);let $=$7+((($4+(($2[0]-$4)*$16))-$7)*$12);let $=$7+((($4+(($3[1]-$4)*$17))-$7)*$13);let $=exp(abs($79));let $=(select(select(0f,(-1f),($80<0f)),1f,(0f<$80))*($2-1f))*3f;let $=f6_mottle(($107*1.1f),($106*1.1f));let $=f4_smoothstep(3f,0.5f,$3);let $=0.85f+($3*0.3f);let $=0.62396044f*$2;let $=0.56471163f*$3;let $=0.4341537f*$4;let $=0.6f+($7*0.8f);let $=$5+((((0.095307484f+(0.52865297f*$7))*$2)-$5)*$32);let $=$5+((((0.06847818f+(0.48353332f*$8))*$3)-$5)*$33);let $=$5+((((0.06480328f+(0.2965036f*$9))*$4)-$5)*$34);let $=f5_patches((($44+((($39+(($36[1]-$39)*$56))-$44)*$52))*0.7f),(1f-$11));let $=$5+(((0.5209957f*$6)-$5)*$2);let $=$5+(((0.39157256f*$7)-$5)*$3);let $=$5+(((0.2462014f*$8)-$5)*$4);let $=0.93f+($15*0.12f);let $=f4_smoothstep(0f,0.9f,($50+((($45+(($41[0]-$45)*$61))-$50)*$57)));let $=$6+(((0.9646863f*$3)-$6)*$2);let $=$6+(((0.87962234f*$4)-$6)*$3);let $=$6+(((0.6724432f*$5)-$6)*$4);let $=0f<$21;if $1{let $=$127*1.7f;let $=$127*1.7f;let $=f1_saturate((((((f4_smoothstep(0f,220f,$24)*0.55f)+(f2_noise(($129*0.2f),($128*0.2f))*0.5f))-($26*1.2f))+($23*0.4f))-0.15f));let $=1f+((f6_mottle($4,$3)-f6_mottle(($4-0.2f),($3-0.2f)))*2.2f);let $=f5_patches((($29*f4_smoothstep(0.5f,2f,$26))*(1f-(f4_smoothstep(0.3f,0.6f,sqrt((($104*$104)+($103*$103))))*0.6f))),$25);$138=($9+((((0.012983031f+(0.22541463f*$3))*$2)-$9)*$1));$137=($8+((((0.1221388f+(0.29574636f*$3))*$2)-$8)*$1));$136=($7+((((0.03189603f+(0.022584252f*$3))*$2)-$7)*$1));}else{let $=$26*2f;let $=f4_smoothstep(0.35f,0.65f,f2_noise((($133*0.7f)+$2),(($132*0.7f)+$2)));let $=0.5840785f+(0.22287387f*$2);let $=0.25415218f+((-0.09212278f)*$3);let $=0.06480328f+(0.13675296f*$4);let $=f4_smoothstep(0.45f,0.8f,f6_mottle(($137*2.7f),($136*2.7f)));let $=f5_patches(($55*(0.6f+(3f*f4_smoothstep((-22f),(-4f),$33)))),$32)*0.9f;$145=($16+((($5+((0.10702311f-$5)*$2))-$16)*$1));$144=($15+((($4+((0.06847818f-$4)*$2))-$15)*$1));$143=($14+((($3+((0.08021983f-$3)*$2))-$14)*$1));}let $=(0.4f+(2f*f4_smoothstep((-45f),(-20f),$34)))+(2.5f*f4_smoothstep((-1f),3f,$34));let $=(-$113)*$2;let $=(-$113)*$3;let $=inverseSqrt(((($3*$3)+($2*$2))+1f));let $=$2==0f;let $=is_finite_f32($3);let $=((select(($6*$4),0f,bool($3|($2!=true)))*(-0.54f))+(select(($5*$4),0f,bool($3|($2!=true)))*(-0.54f)))+(select($4,0f,bool($3|($2!=true)))*0.64f);let $=f1_saturate((($2*0.85f)+0.1f))*(0.45f+(0.55f*$117));let $=$154*((1.18f*$2)+0.22f);let $=$154*((1.1f*$3)+0.28f);let $=$154*((0.95f*$4)+0.38f);if!$24{let $=max((-$45),0f);let $=sent.a4*0.05f;let $=$152-80f;let $=$152-80f;let $=((((($3*sent.a5)+($2*sent.a6))+($99*f4_smoothstep(190f,62f,sqrt((($3*$3)+($2*$2))))))/5.5f)-(sent.a4*0.3f))+((f2_noise(($154*0.06f),($153*0.06f))*1.1f)+(f2_noise((($154*0.23f)+$4),(($153*0.23f)+$4))*0.3f));let $=sent.a4*0.35f;let $=f2_noise((($156*2.3f)+$2),(($155*2.3f)+$2))-f2_noise((((($156*0.6f)+((-$155)*0.8f))*2.3f)-$2),(((($155*0.6f)+($156*0.8f))*2.3f)-$2));let $=1f-abs($2);let $=$2*$2;let $=$2*$2;let $=1f+((((($3*($2*$2))-0.3f)*0.2f)*f4_smoothstep(0.3f,0.08f,sent.a7))*f4_smoothstep(12f,1f,$11));let $= -$12;let $=exp((0.42f*$2));let $=exp((0.052f*$3));let $=exp((0.024f*$4));let $=f4_smoothstep(190f,20f,$16);let $=$3*$2;let $=1f-$2;let $=(($22*$9)*($7*$4))+(0.00303527f*$2);let $=(($22*$10)*($7*$5))+(0.035601314f*$3);let $=(($22*$11)*$5)+(0.1682694f*$4);let $=(f4_smoothstep(0.5f,1f,$115)*0.5f)*f4_smoothstep(0f,3f,$22);let $=$5+((0.15896086f-$5)*$2);let $=$5+((0.32314324f-$5)*$3);let $=$5+((0.1620294f-$5)*$4);let $=(f1_saturate(($119*2.5f))*f4_smoothstep(20f,55f,$26))*f4_smoothstep(0.1f,0.4f,$121);let $=(($176*sent.a5)+($175*sent.a6))-(sent.a4*0.7f);let $=($177*sent.a6)-($176*sent.a5);let $=$25*6.2831855f;let $=sin($2);let $=($2*0.5f)+0.5f;let $=($2*$2)*(0.25f+f2_noise(($6*0.09f),($5*0.09f)));let $=sin($5);let $=$2*0.2f;let $=f6_mottle((($9*1.3f)+$2),(($8*0.55f)+$2));let $=((($5*0.035f)+((f4_smoothstep(0.72f,0.9f,$2)*$5)*0.2f))*($131+((sent.a8-$131)*f4_smoothstep((-100f),(-400f),$80))))+(($2*$2)*0.05f);let $=($15+((0.010329823f-$15)*$12))+(0.25f*$2);let $=($15+((0.23839766f-$15)*$13))+(0.55f*$3);let $=($15+((0.41788515f-$15)*$14))+(0.9f*$4);let $=(f4_smoothstep((-60f),(-12f),$84)*f4_smoothstep(0.16f,0.62f,$135))*f4_smoothstep(0.5f,0.2f,$132);if!($1<=0f){let $=$37-floor($37);let $=sent.a4*0.5f;let $=($4*(0.55f+((($3*($3*$3))*f4_smoothstep(1f,0.92f,$3))*1.2f)))*f6_mottle((($192*1.5f)-(sent.a5*$2)),(($191*1.5f)-(sent.a6*$2)));$193=(f4_smoothstep(0.15f,0.75f,($1*1.7f))*0.92f);}else{$193=0f;}let $=sin(((sent.a4*1.4f)+(f2_noise(($193*0.4f),($192*0.4f))*9f)));let $=max($195,(f1_saturate((1f-($45/(0.3f+(0.15f*$2)))))*0.7f));$198=($9+((0.95f-$9)*$1));$197=($8+((0.98f-$8)*$1));$196=($7+((1f-$7)*$1));}else{$198=$48;$197=$47;$196=$46;}has_color=1i;output.color0[0]=$198;output.color0[1]=$197;output.color0[2]=$196;output.color0[3]=1f;return;}@vertex fn vertex(@builtin(vertex_index)i:u32,@builtin(instance_index)instance:u32)->Corner{run_vertex(i32(i),i32(instance));return corner;}@fragment fn fragment(given:Corner)->Output{corner=given;run_fragment();return output;}fn f1_saturate($:f32)->f32{let $=max($2,0f);let $=min($2,1f);return $1;}fn f2_noise($:f32,$:f32)->f32{let $=floor($3);let $=floor($3);let $=clamp_f32_to_i32($3,i32(-16777216),16777216i);let $=clamp_f32_to_i32($3,i32(-16777216),16777216i);let $=u32($3)+(u32($2)*1664525u);let $=f4_smoothstep(0f,1f,($8-$6));let $=f3_random_of($3);let $=$2+((f3_random_of(($4+1u))-$2)*$3);let $=$5+1664525u;let $=f3_random_of($2);return($3+((($1+((f3_random_of(($2+1u))-$1)*$5))-$3)*f4_smoothstep(0f,1f,($11-$9))));}fn f3_random_of($:u32)->f32{let $=($2+1u)*2654435761u;let $=($2^($2>>15u))*739982445u;let $=($2^($2>>12u))*695872825u;return(f32((($1^($1>>15u))>>8u))*(5.9604645e-8f));}fn f4_smoothstep($:f32,$:f32,$:f32)->f32{let $=f1_saturate((($2-$4)/($3-$4)));return(($1*$1)*(3f-(2f*$1)));}fn f5_patches($:f32,$:f32)->f32{return(f4_smoothstep((-0.07f),0.07f,((($2*0.75f)+0.1f)-$1))*f4_smoothstep(0f,0.08f,$2));}fn f6_mottle($:f32,$:f32)->f32{let $=($3*0.8f)+((-$2)*0.6f);let $=($3*0.8f)+($4*0.6f);return(((f2_noise($2,$1)*0.5f)+(f2_noise(($4*2.1f),($3*2.1f))*0.3f))+(f2_noise(($2*(-4.3f)),($1*(-4.3f)))*0.2f));}fn f7_taps($:f32)->vec3f{let $=$2-0.5f;let $=floor($2);let $=$3-$2;let $=1f-$2;let $=$3*($3*$3);let $=((4f-((6f*$4)*$4))+(3f*$2))/6f;let $=(1f-(($4*($4*$4))/6f))-$2;return vec3f(((($6-0.5f)+($2/(1f-$1)))/160f),((($6+1.5f)+(($3/6f)/$1))/160f),$1);}fn clamp_f32_to_i32(a:f32,low:i32,high:i32)->i32{let nearest_end=select(low,high,bitcast<u32>(a)<=0x7f800000u);return select(nearest_end,min(max(i32(a),low),high),magnitude_f32(a)<0x4f000000u);}fn magnitude_f32(a:f32)->u32{return bitcast<u32>(a)&0x7fffffffu;}fn is_finite_f32(a:f32)->bool{return magnitude_f32(a)<0x7f800000u;}var<private>has_color:i32;struct Sent{a0:f32,a1:f32,a2:f32,a3:f32,a4:f32,a5:f32,a6:f32,a7:f32,a8:f32}@group(0)@binding(0)var<uniform> sent:Sent;@group(0)@binding(1)var b0:texture_2d<f32>;@group(0)@binding(2)var b0_s:sampler;@group(0)@binding(3)var b1:texture_2d<f32>;@group(0)@binding(4)var b1_s:sampler;@group(0)@binding(5)var b2:texture_2d<f32>;@group(0)@binding(6)var b2_s:sampler;@group(0)@binding(7)var b3:texture_2d<f32>;@group(0)@binding(8)var b3_s:sampler;"], self.target, [false, false], names$Primitive$5i7g2n1r6[primitive], vertexCount, instanceCount, names$Blend$5i7g2n1r6[blend], names$Depth$5i7g2n1r6[depth], onlyFirst, names$Limited$5i7g2n1r6[limited], [$$gpu__gpu$lend(9, ($at, $f32, $i32) => ($f32[$at] = camera_size.x, $f32[$at + 1 | 0] = camera_size.y, $f32[$at + 2 | 0] = camera_topLeft.x, $f32[$at + 3 | 0] = camera_topLeft.y, $f32[$at + 4 | 0] = scene.i, $f32[$at + 5 | 0] = scene.h.x, $f32[$at + 6 | 0] = scene.h.y, $f32[$at + 7 | 0] = scene.p, $f32[$at + 8 | 0] = scene.s)), $$gpu__gpu$viewOf(maps.r), maps.r.pixels.sampler, $$gpu__gpu$viewOf(maps.w), maps.w.pixels.sampler, $$gpu__gpu$viewOf(maps.f), maps.f.pixels.sampler, $$gpu__gpu$viewOf(maps.l), maps.l.pixels.sampler]);
// Declares std/page/graphics.RenderPass.fill
const RenderPass_fill$5i7g2n1r6 = (self, maps, scene) => RenderPass_fillWithAlpha$5i7g2n1r6(self, 0 /* replace */, maps, scene);
// Declares std/page/graphics.RenderPass.fill_with_alpha
const RenderPass_fillWithAlpha$5i7g2n1r6 = (self, blend, maps, scene) => RenderPass_cover$5i7g2n1r6(self, blend, 3 /* ignore */, maps, scene);
// Declares std/page/graphics.Texture.fill
const Texture_fill$8jwj0l4m4 = (self, values) => paint$8jwj0l4m4(self, 0, 0, self.width, self.height, values);
// Declares std/page/graphics.clear
const graphics_clear$l5putxrqw = (target, color) => $$gpu__gpu$beginDrawing(target, toRuntime$Rgba$mmo06fbvu(color));
// Declares std/page/graphics.create_writable_texture
const graphics_create_writable_texture$llc1587nv = (width, height, format, sampler) => graphics_new_writable$ezltyp3ql(width, height, format, sampler, null);
// Declares std/page/graphics.finish
const graphics_finish$9cytsmxx5 = target => $$gpu__gpu$endDrawing(target);
// Declares std/page/graphics.new_writable
const graphics_new_writable$ezltyp3ql = (width, height, format, sampler, depth) => $$gpu__gpu$newWritable(width, height, names$Format$dvtkbxbdh[format], sampler, depth);
// Declares std/page/graphics.paint
const paint$8jwj0l4m4 = (target, left, top, width, height, values) => $$gpu__gpu$paint(["VjMkHsztiWF8MPPzbLYBnw==", "struct Output{color0:vec4f}var<private>output:Output;fn run(place:vec3i){_=painted;_= &sent;_= &b0;let $=((min(place[1],(sent.a4-1i))*sent.a5)+min(place[0],(sent.a5-1i)))*4i;has_color=1i;let $=b0[$2>>2u][$2&3];output.color0[0]=$1;let $=($3+1i);let $=b0[$2>>2u][$2&3];output.color0[1]=$1;let $=($5+2i);let $=b0[$2>>2u][$2&3];output.color0[2]=$1;let $=($7+3i);let $=b0[$2>>2u][$2&3];output.color0[3]=$1;return;}override width:u32;@compute@workgroup_size(width,width)fn main(@builtin(global_invocation_id)id:vec3u){if all(vec2i(id.xy)<vec2i(sent.a2,sent.a3)){let place=vec3i(id)+vec3i(sent.a0,sent.a1,0);run(place);if has_color!=0{textureStore(painted,place.xy,output.color0);}}}var<private>has_color:i32;struct Sent{a0:i32,a1:i32,a2:i32,a3:i32,a4:i32,a5:i32}@group(0)@binding(0)var painted:texture_storage_2d<#,write>;@group(0)@binding(1)var<uniform> sent:Sent;@group(0)@binding(2)var<storage> b0:array<vec4<f32>>;"], target.pixels, [left, top, width, height], [], 19, [target.pixels.storage, $$gpu__gpu$lend(6, ($at, $f32, $i32) => ($i32[$at] = $$gpu__gpu_values$fitted(left), $i32[$at + 1 | 0] = $$gpu__gpu_values$fitted(top), $i32[$at + 2 | 0] = $$gpu__gpu_values$fitted(width), $i32[$at + 3 | 0] = $$gpu__gpu_values$fitted(height), $i32[$at + 4 | 0] = $$gpu__gpu_values$fitted(values.height), $i32[$at + 5 | 0] = $$gpu__gpu_values$fitted(values.width))), values.cells]);
// Declares std/page/graphics.render
const render$5i7g2n1r6 = (target, background, draw) => {
  if (!!background) graphics_clear$l5putxrqw(target, background);
  const x = { camera: { topLeft: { x: 0, y: 0 }, size: { x: Math.fround(target.width), y: Math.fround(target.height) } }, target };
  draw(x);
  graphics_finish$9cytsmxx5(x.target);
};
// Declares std/page/graphics.resize_to_display
const graphics_resize_to_display$ehctdd70h = (canvas, mostPixels) => {
  const x = Number($max($browser$Element$client_width__get$dvtkbxbdh(canvas), 1));
  const x2 = Number($max($browser$Element$client_height__get$dvtkbxbdh(canvas), 1));
  const x3 = Math.min($browser$Window$device_pixel_ratio__get$dvtkbxbdh($$core__core$handle($browser$window$dvtkbxbdh())), Math.sqrt(Number(mostPixels) / (x * x2)));
  const x4 = x * x3;
  const x5 = x4 > 1 ? (x4 < 8192 ? x4 | 0 : 8192) : 1;
  const x6 = x2 * x3;
  const x7 = x6 > 1 ? (x6 < 8192 ? x6 | 0 : 8192) : 1;
  if ($browser$HTMLCanvasElement$width__get$dvtkbxbdh(canvas) !== x5) $browser$HTMLCanvasElement$width__set$dvtkbxbdh(canvas, x5);
  if ($browser$HTMLCanvasElement$height__get$dvtkbxbdh(canvas) !== x7) $browser$HTMLCanvasElement$height__set$dvtkbxbdh(canvas, x7);
};
// Declares std/page/graphics.screen_of
const graphics_screen_of$9w4lozail = canvas => $$gpu__gpu$screen(canvas);
// Declares std/page/graphics.show_on_canvas
const graphics_show_on_canvas$az4jg7mr1 = (screen, isHdr) => $$gpu__gpu$showOnCanvas(screen, isHdr);
// Declares std/prelude.F32.cos
const prelude_F32_cos$mmifiwl02 = self => {
  const x = self * 0.3183098861837907 + 0.5 + 6755399441055744 - 6755399441055744;
  const x2 = x - 0.5;
  const x3 = self - x2 * 3.1415926218032837 - x2 * 3.178650954705639e-8;
  const x4 = x3 * x3;
  return Math.fround(Math.fround(x3 * (1 + x4 * (-0.1666665954716147 + x4 * 0.008333066157471477 + x4 * x4 * (-0.0001980959607189257 + x4 * 0.000002605764832497545)))) * $of32((((x > -67108864 ? (x < 67108864 ? x | 0 : 67108864) : -67108864) << 31) | 1065353216 | (Math.abs(self) <= 200000000 ? 0 : 1077936128)) >>> 0));
};
// Declares std/prelude.F32.exp
const prelude_F32_exp$50tf18mv7 = self => {
  const x = self < -176 ? -176 : self;
  const x2 = Math.fround(Math.fround((x < 89 ? x : 89) * 1.4426950216293335) + 12583166);
  const x3 = Math.fround(x2 - 12583166);
  const x4 = $bits32(x2);
  const x5 = Math.fround(Math.fround(x - Math.fround(x3 * 0.693359375)) + Math.fround(x3 * 0.00021219444170128554));
  const x6 = Math.fround(x5 * x5);
  const x7 = x4 >>> 1;
  return Math.fround(Math.fround(Math.fround(1 + Math.fround(x5 + Math.fround(x6 * Math.fround(Math.fround(0.5 + Math.fround(x5 * 0.1666666716337204)) + Math.fround(x6 * Math.fround(Math.fround(0.041666556149721146 + Math.fround(x5 * 0.00833332072943449)) + Math.fround(x6 * Math.fround(0.0013926198007538915 + Math.fround(x5 * 0.00019882715423591435))))))))) * $of32(x7 << 23 >>> 0)) * $of32((x4 - x7) << 23 >>> 0));
};
// Declares std/prelude.F32.is_finite
const prelude_F32_is_finite$kijymyk6i = self => Math.abs(self) <= 3.4028234663852886e+38;
// Declares std/prelude.F32.pow
const prelude_F32_pow$hwcpujhof = (self, e2) => {
  if (e2 === 2) return Math.fround(self * self);
  let x = self === 1 ? 0 : e2;
  const x2 = $bits32(self);
  let x3, x4, x5;
  if ((x2 - 8388608) >>> 0 < 2130706432) {
    x3 = 127;
    x4 = 0;
    x5 = 1;
  } else {
    const x6 = Math.abs(self);
    const x7 = x6 > 0 && x6 < Infinity;
    x = x6 !== 1 ? e2 : Math.abs(e2) === Infinity ? 0 : e2;
    if (x6 < 1) {
      self = Math.fround(x6 * 8388608);
      x3 = 150;
    } else {
      self = x6;
      x3 = 127;
    }
    x4 = x7 ? 0 : e2 === 0 ? 0 : Math.fround(Math.fround(x6 - 1) * Infinity);
    const x8 = e2 * 0.5;
    const x9 = Math.abs(x8 - (x8 + 6755399441055744 - 6755399441055744));
    x5 = x2 >>> 31 === 0 ? 1 : x9 === 0.5 ? -1 : x7 ? (x9 > 0 ? NaN : 1) : 1;
  }
  const x10 = ($bits32(self) + 4913933) | 0;
  const x11 = $of32((x10 & 8388607) + 1060439283);
  const x12 = (x10 >>> 23) - x3;
  const x13 = (x11 - 1) / (x11 + 1);
  const x14 = x13 * x13;
  const x15 = x14 * x14;
  const x16 = x * (x12 + x4 + x13 * (2.8853900817900864 + x14 * 0.9617966733417249 + x15 * (0.5770835849659877 + x14 * 0.411672719333181 + x15 * 0.3407300964373867)));
  const x17 = x16 > 160 ? 160 : x16;
  const x18 = x17 < -160 ? -160 : x17;
  const x19 = x18 + 6755399441055744 - 6755399441055744;
  const x20 = x18 - x19;
  const x21 = x20 * x20;
  const x22 = x19 > -160 ? (x19 < 160 ? x19 | 0 : 160) : -160;
  const x23 = x22 >> 1;
  return Math.fround(x5 * Math.fround(Math.fround(Math.fround(1 + x20 * (0.693147202857122 + x20 * 0.24022647913377135 + x21 * (0.055503324679029215 + x20 * 0.009618437373141794 + x21 * (0.0013398875428323105 + x20 * 0.00015353360082744758)))) * $of32((x23 + 127) << 23 >>> 0)) * $of32((x22 - x23 + 127) << 23 >>> 0)));
};
// Declares std/prelude.F32.sin
const prelude_F32_sin$o4i8wa5gz = self => {
  const x = self * 0.3183098861837907 + 6755399441055744 - 6755399441055744;
  const x2 = self - x * 3.1415926218032837 - x * 3.178650954705639e-8;
  const x3 = x2 * x2;
  return Math.fround(Math.fround(x2 * (1 + x3 * (-0.1666665954716147 + x3 * 0.008333066157471477 + x3 * x3 * (-0.0001980959607189257 + x3 * 0.000002605764832497545)))) * $of32((((x > -67108864 ? (x < 67108864 ? x | 0 : 67108864) : -67108864) << 31) | 1065353216 | (Math.abs(self) <= 200000000 ? 0 : 1077936128)) >>> 0));
};
// Declares std/prelude.List.filled
const prelude_List_filled$fftjf3930 = (n, v) => prelude_List_filled_with_copies_$e4d3z6ybg(n, v);
// Declares std/prelude.List.filled_by
const List_filledBy$8mhky6cyp = (n, f) => {
  const x = $newListF32(Float32Array);
  $reserveF32(x, n);
  for (let x2 = 0; x2 < n; x2++) $pushF32(x, f(x2));
  return x;
};
// Declares std/prelude.List.filled_by
const List_filledBy$dcg7c6t19 = (n, f) => {
  const x = [];
  for (let x2 = 0; x2 < n; x2++) x.push(f(x2));
  return x;
};
// Declares std/prelude.List.filled_with_copies_
const prelude_List_filled_with_copies_$e4d3z6ybg = (n, v) => {
  const x = [];
  for (let x2 = 0; x2 < n; x2++) x.push($cloneNumbers(v) /* is a copy */);
  return x;
};
// Declares std/prelude.Slice.map
const Slice_map$cz1m38fx3 = (self, f) => {
  const a = self.a;
  const x = $newListF32(Float32Array);
  const x2 = self.length;
  $reserveF32(x, x2);
  for (let x3 = 0; x3 < x2; x3++) $pushF32(x, f(a[x3]));
  return x;
};
// Declares std/prelude.Slice.map
const Slice_map$g9v8x3uel = (self, f) => {
  const x = [];
  const x2 = self.length;
  for (let x3 = 0; x3 < x2; x3++) x.push(f(self[x3]));
  return x;
};
// Declares std/prelude.any_value_
const prelude_any_value_$7ba1d3lnq = () => prelude_covered_elsewhere_$9h8vugm3l();
// Declares std/prelude.covered_elsewhere_
const prelude_covered_elsewhere_$9h8vugm3l = () => $stop("Only a browser can run this.", "std/prelude/compiler_support.stet:1007" /* is a guard */);
// Declares std/prelude.panic
const prelude_panic$k6uomca3a = reason => {};
// Declares ./site/src/page/stage.has_gpu$$begins
const stage__starts$3nu6dpg0u$1 =  /* at site/src/page/stage.stet:14:1 */$$state__vars$variable( /* at site/src/page/stage.stet:14:1 */stage_has_gpu$3qfb4iggm());
// Declares ./site/src/page/stage.map_canvas$$begins
const stage__starts$3nu6dpg0u$2 =  /* at site/src/page/stage.stet:15:1 */$$state__vars$variable( /* at site/src/page/stage.stet:15:1 */stage_map_canvas$lz83hs58());
$$state__owners$beginFiles(stage__starts$3nu6dpg0u);
// Declares the page
$$drawing__markup$mount(app_Page$hqpa64tea);

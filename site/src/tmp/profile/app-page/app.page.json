{"declared":{"kind":"page","settings":[],"limits":{"host_lists":[[]],"allows_any_host":false,"forbidden":[],"bans_storage":false},"named":{"addresses":[],"calls_any_url":false,"has_picture_in_style":false,"public_settings":[],"public_origins":[],"features":[],"first_queries":[]},"messages":[],"unprovided":[],"sheets":[],"sources":["site/src/app.stet","site/src/grid.stet","site/src/nature/coral.stet","site/src/nature/ebb.stet","site/src/nature/land.stet","site/src/nature/patchwork.stet","site/src/nature/sea.stet","site/src/nature/slopes.stet","site/src/nature/surf.stet","site/src/nature/volcano.stet","site/src/nature/waves.stet","site/src/page/stage.stet","site/src/picture/crests.stet","site/src/picture/gpu_field.stet","site/src/picture/ground.stet","site/src/picture/layer.stet","site/src/picture/map.stet","site/src/picture/scene.stet","site/src/picture/survey.stet","site/src/picture/water.stet","site/src/rules/column.stet","site/src/rules/seabed.stet","site/src/world.stet"]},"facts":{"tags":["main","canvas","p"],"blocked_members":[],"browser_operations":["std/browser/ports.Elements.call","std/browser/ports.Canvas.call","std/browser/ports.Window.call"],"features":[],"runtime_names":["core__core$copy","ports__browser_calls$unsettled","ports__browser_values$acceptRoundedDown","interop__boundary$acceptF64","core__closures$mounted","core__in_place$apply","drawing__markup$markup","core__in_place$same","compiled$$part","compiled$$listSize","compiled$$ix","compiled$$f32","compiled$$stop","compiled$$kindIndex","compiled$$noItem","compiled$$kindWhere","compiled$$low32","compiled$$add","compiled$$remX","compiled$$MAX","compiled$$mul","compiled$$addX","compiled$$sub","compiled$$num","compiled$$subX","compiled$$divX","compiled$$mulAddLow","compiled$$clamp64","compiled$$fillPart","state__owners$startFile","state__vars$write","routines__routines$task","routines__routines$endIfStopped","routines__routines$sleep","routines__routines$nextFrame","gpu__gpu_values$release","compiled$$mulX","gpu__gpu$unshare","gpu__gpu$compute","gpu__gpu$lend","gpu__gpu_values$fitted","gpu__gpu$status","gpu__gpu_values$filledBuffer","gpu__gpu_values$upload","gpu__gpu$lost","gpu__gpu$start","gpu__gpu$draw","gpu__gpu$viewOf","gpu__gpu$beginDrawing","gpu__gpu$endDrawing","gpu__gpu$newWritable","gpu__gpu$paint","compiled$$max","core__core$handle","gpu__gpu$screen","gpu__gpu$showOnCanvas","compiled$$of32","compiled$$bits32","compiled$$newListF32","compiled$$reserveF32","compiled$$pushF32","compiled$$cloneNumbers","state__vars$variable","state__owners$beginFiles","drawing__markup$mount"],"input_types":[],"data_texts":[],"routes":[],"sentences":[],"lazy_views":[],"early_code":[],"own_ports":[],"has_worker":false,"jobs_by_wasm":[],"scripts":[],"shaders":["1367f5b19acf2f72f2d4d33e2d5bd573 0","4f7f1d8c2f1e2c580d79504f6ddc120f 0","140eea03490e2098b0d551bf5e902405 0","d13afaaa97a69d135113a462bd82f0a7 0","6668d6b000bb6954caa2ad7714402ae5 0","746610262b67b17ed1145bef64eb43e4 0","9293d46b9ae1463e037ed842de94626f 0"],"f64_lines":[],"shader_warnings":[],"refused":[],"error_classes":[],"imports_browser":true,"kind":"page"},"foreign_modules":[],"foreign_lines":[],"packages":[],"licenses":""}
{"hand":{"placements":[
{"card":{"title":"Double-glazed window","kind":"window","assembly":{"shape":"flat","inner":{"medium":"still_air","celsius":21,"h":5},"layers":[{"material":"glass","mm":4},{"material":"trapped_air","mm":8},{"material":"glass","mm":4}],"outer":{"medium":"moving_air","celsius":-10,"h":15}}},"pile":"inner"},
{"card":{"title":"Fabric duct on a roof","kind":"pipe","assembly":{"shape":{"pipe":250},"inner":{"medium":"moving_air","celsius":45,"h":25},"layers":[{"material":"nylon","mm":0.5}],"outer":{"medium":"wind","celsius":5,"h":80}}},"pile":"inner"},
{"card":{"title":"Cast iron water main","kind":"pipe","assembly":{"shape":{"pipe":300},"inner":{"medium":"flowing_water","celsius":8,"h":2500},"layers":[{"material":"cast_iron","mm":25},{"material":"paint","mm":0.5}],"outer":{"medium":"moving_air","celsius":28,"h":25}}},"pile":"layers"},
{"card":{"title":"Mountain tent","kind":"wall","assembly":{"shape":"flat","inner":{"medium":"still_air","celsius":5,"h":5},"layers":[{"material":"nylon","mm":0.25}],"outer":{"medium":"wind","celsius":-15,"h":60}}},"pile":"inner"},
{"card":{"title":"Granite barn wall","kind":"wall","assembly":{"shape":"flat","inner":{"medium":"still_air","celsius":12,"h":5},"layers":[{"material":"granite","mm":200}],"outer":{"medium":"wind","celsius":-8,"h":60}}},"pile":"layers"},
{"card":{"title":"Furnace door","kind":"wall","assembly":{"shape":"flat","inner":{"medium":"flue_gas","celsius":500,"h":40},"layers":[{"material":"cast_iron","mm":60}],"outer":{"medium":"still_air","celsius":25,"h":6}}},"pile":"layers"},
{"card":{"title":"Pneumatic pilot line","kind":"pipe","assembly":{"shape":{"pipe":3},"inner":{"medium":"rushing_air","celsius":10,"h":200},"layers":[{"material":"stainless","mm":5}],"outer":{"medium":"wind","celsius":40,"h":80}}},"pile":"inner"},
{"card":{"title":"Single-glazed window","kind":"window","assembly":{"shape":"flat","inner":{"medium":"still_air","celsius":20,"h":6},"layers":[{"material":"glass","mm":4}],"outer":{"medium":"moving_air","celsius":-5,"h":15}}},"pile":"inner"},
{"card":{"title":"Sleeved chiller pipe","kind":"pipe","assembly":{"shape":{"pipe":25},"inner":{"medium":"flowing_water","celsius":6,"h":2000},"layers":[{"material":"copper","mm":1.2},{"material":"foam","mm":10}],"outer":{"medium":"moving_air","celsius":26,"h":15}}},"pile":"outer"}
],"is_marked":true,"order":[0,1,2,3,4,5,6,7,8]},"ranking":["only_solids","insulator","thickest","highest_h","hot_side","flat_pipe","lowest_h"],"earlier":[{"right":2,"named":["only_solids"]}]}

{"stet_version":2,"hand":{"placements":[
{"card":{"title":"Workshop with a fan heater","kind":"wall","assembly":{"shape":"flat","inner":{"medium":"blown_air","celsius":25,"h":60},"layers":[{"stet_version":2,"material":"steel","mm":2,"k":45},{"stet_version":2,"material":"paint","mm":0.3,"k":0.3}],"outer":{"medium":"still_air","celsius":0,"h":6}}},"pile":"outer"},
{"card":{"title":"Fan oven door","kind":"window","assembly":{"shape":"flat","inner":{"medium":"blown_air","celsius":200,"h":60},"layers":[{"stet_version":2,"material":"glass","mm":6,"k":1}],"outer":{"medium":"still_air","celsius":22,"h":8}}},"pile":"outer"},
{"card":{"title":"Granite barn wall","kind":"wall","assembly":{"shape":"flat","inner":{"medium":"still_air","celsius":12,"h":10},"layers":[{"stet_version":2,"material":"granite","mm":500,"k":2.8}],"outer":{"medium":"wind","celsius":-8,"h":60}}},"pile":"layers"},
{"card":{"title":"Pneumatic pilot line","kind":"pipe","assembly":{"shape":{"pipe":2},"inner":{"medium":"rushing_air","celsius":10,"h":150},"layers":[{"stet_version":2,"material":"stainless","mm":4,"k":15}],"outer":{"medium":"wind","celsius":40,"h":60}}},"pile":"inner"},
{"card":{"title":"Heat pump loop in a lake","kind":"pipe","assembly":{"shape":{"pipe":30},"inner":{"medium":"flowing_water","celsius":2,"h":2000},"layers":[{"stet_version":2,"material":"vinyl","mm":2.5,"k":0.2}],"outer":{"medium":"still_water","celsius":10,"h":500}}},"pile":"layers"},
{"card":{"title":"Heat pump loop in a lake","kind":"pipe","assembly":{"shape":{"pipe":30},"inner":{"medium":"flowing_water","celsius":2,"h":2000},"layers":[{"stet_version":2,"material":"stainless","mm":2.5,"k":15}],"outer":{"medium":"still_water","celsius":10,"h":500}}},"pile":"outer"},
{"card":{"title":"Furnace door","kind":"wall","assembly":{"shape":"flat","inner":{"medium":"flue_gas","celsius":500,"h":30},"layers":[{"stet_version":2,"material":"cast_iron","mm":25,"k":52}],"outer":{"medium":"still_air","celsius":25,"h":10}}},"pile":"outer"},
{"card":{"title":"Carton of hot soup","kind":"wall","assembly":{"shape":"flat","inner":{"medium":"still_water","celsius":80,"h":400},"layers":[{"stet_version":2,"material":"cardboard","mm":0.4,"k":0.1}],"outer":{"medium":"still_air","celsius":20,"h":10}}},"pile":"outer"},
{"card":{"title":"Granite barn wall","kind":"wall","assembly":{"shape":"flat","inner":{"medium":"still_air","celsius":12,"h":10},"layers":[{"stet_version":2,"material":"granite","mm":150,"k":2.8}],"outer":{"medium":"wind","celsius":-8,"h":60}}},"pile":"inner"}
],"is_marked":true,"order":[7,6,5,1,0,4,2,8,3]},"ranking":["thickest","insulator","only_solids","lowest_h","highest_h","hot_side","flat_pipe"],"earlier":[],"before":{"statuses":[],"has_passed":false},"hand_counts":true}

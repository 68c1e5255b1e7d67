{"hand":{"placements":[
{"card":{"title":"Stove flue","kind":"pipe","assembly":{"shape":{"pipe":120},"inner":{"medium":"flue_gas","celsius":250,"h":60},"layers":[{"stet_version":2,"material":"stainless","mm":0.8,"k":15}],"outer":{"medium":"still_air","celsius":20,"h":10}}},"pile":"outer"},
{"card":{"title":"Workshop with a fan heater","kind":"wall","assembly":{"shape":"flat","inner":{"medium":"blown_air","celsius":25,"h":60},"layers":[{"stet_version":2,"material":"steel","mm":2,"k":45},{"stet_version":2,"material":"paint","mm":0.2,"k":0.3}],"outer":{"medium":"still_air","celsius":0,"h":5}}},"pile":"outer"},
{"card":{"title":"Gas sampling capillary","kind":"pipe","assembly":{"shape":{"pipe":1},"inner":{"medium":"dense_gas","celsius":150,"h":80},"layers":[{"stet_version":2,"material":"stainless","mm":3,"k":15}],"outer":{"medium":"blown_air","celsius":20,"h":30}}},"pile":"inner"},
{"card":{"title":"Pneumatic pilot line","kind":"pipe","assembly":{"shape":{"pipe":2.5},"inner":{"medium":"rushing_air","celsius":10,"h":100},"layers":[{"stet_version":2,"material":"stainless","mm":4,"k":15}],"outer":{"medium":"wind","celsius":40,"h":40}}},"pile":"inner"},
{"card":{"title":"Garden hose","kind":"pipe","assembly":{"shape":{"pipe":20},"inner":{"medium":"flowing_water","celsius":12,"h":3000},"layers":[{"stet_version":2,"material":"rubber","mm":3,"k":0.16}],"outer":{"medium":"still_air","celsius":32,"h":8}}}},
{"card":{"title":"Airliner window","kind":"window","assembly":{"shape":"flat","inner":{"medium":"still_air","celsius":22,"h":10},"layers":[{"stet_version":2,"material":"acrylic","mm":5,"k":0.19},{"stet_version":2,"material":"trapped_air","mm":8,"k":0.026},{"stet_version":2,"material":"acrylic","mm":10,"k":0.19}],"outer":{"medium":"rushing_air","celsius":-30,"h":120}}}},
{"card":{"title":"Granite barn wall","kind":"wall","assembly":{"shape":"flat","inner":{"medium":"still_air","celsius":12,"h":10},"layers":[{"stet_version":2,"material":"granite","mm":120,"k":2.8}],"outer":{"medium":"wind","celsius":-8,"h":40}}}},
{"card":{"title":"Scaled evaporator plate","kind":"wall","assembly":{"shape":"flat","inner":{"medium":"boiling_water","celsius":100,"h":6000},"layers":[{"stet_version":2,"material":"limescale","mm":0.6,"k":1.2},{"stet_version":2,"material":"steel","mm":5,"k":45}],"outer":{"medium":"steam","celsius":140,"h":12000}}}},
{"card":{"title":"Concrete garage wall","kind":"wall","assembly":{"shape":"flat","inner":{"medium":"still_air","celsius":15,"h":8},"layers":[{"stet_version":2,"material":"concrete","mm":100,"k":1.4},{"stet_version":2,"material":"paint","mm":0.3,"k":0.3}],"outer":{"medium":"wind","celsius":-10,"h":60}}}}
],"is_marked":false,"order":[4,5,6,7,8,0,1,2,3]},"ranking":["flat_pipe","thickest","lowest_h","insulator","hot_side","highest_h","only_solids"],"earlier":[{"right":3,"named":["only_solids"],"is_hint":false},{"right":9,"named":[],"is_hint":false}]}

{"games":[
{"picture":"sailboat","hidden":[{"sheets":3,"grain":90},{"sheets":7,"grain":90},{"sheets":9,"grain":150},{"sheets":3,"grain":0}],"stack":[{"sheets":3,"grain":0},{"sheets":7,"grain":0},{"sheets":9,"grain":60},{"sheets":3,"grain":90}],"snapshots":[{"bottom":0,"top":90}],"misses":1,"last_miss":[{"sheets":4,"grain":45},{"sheets":6,"grain":30},{"sheets":7,"grain":150},{"sheets":5,"grain":135}],"is_unveiled":true},
{"picture":"tulip","hidden":[{"sheets":7,"grain":75},{"sheets":6,"grain":15},{"sheets":3,"grain":15},{"sheets":9,"grain":105},{"sheets":9,"grain":105}],"stack":[{"sheets":7,"grain":165},{"sheets":6,"grain":15},{"sheets":3,"grain":15},{"sheets":9,"grain":105},{"sheets":9,"grain":105}],"snapshots":[],"misses":1,"last_miss":[{"sheets":7,"grain":165},{"sheets":6,"grain":15},{"sheets":3,"grain":15},{"sheets":9,"grain":105},{"sheets":9,"grain":105}],"is_unveiled":false},
{"picture":"fish","hidden":[{"sheets":3,"grain":30},{"sheets":7,"grain":150},{"sheets":9,"grain":135},{"sheets":7,"grain":30},{"sheets":3,"grain":135}],"stack":[{"sheets":4,"grain":45},{"sheets":6,"grain":30},{"sheets":7,"grain":150},{"sheets":5,"grain":135},{"sheets":9,"grain":60}],"snapshots":[{"bottom":0,"top":90,"test_flake":45}],"misses":1,"last_miss":[{"sheets":4,"grain":45},{"sheets":6,"grain":30},{"sheets":7,"grain":150},{"sheets":5,"grain":135},{"sheets":9,"grain":60}],"is_unveiled":false},
{"picture":"butterfly","hidden":[{"sheets":5,"grain":15},{"sheets":3,"grain":45},{"sheets":4,"grain":135},{"sheets":4,"grain":120},{"sheets":2,"grain":120},{"sheets":2,"grain":30}],"stack":[{"sheets":4,"grain":45},{"sheets":6,"grain":30},{"sheets":7,"grain":150},{"sheets":5,"grain":135},{"sheets":9,"grain":60},{"sheets":4,"grain":45}],"snapshots":[],"misses":0,"is_unveiled":false},
{"picture":"hummingbird","hidden":[{"sheets":4,"grain":75},{"sheets":5,"grain":60},{"sheets":4,"grain":150},{"sheets":9,"grain":150},{"sheets":3,"grain":60},{"sheets":3,"grain":0},{"sheets":5,"grain":90}],"stack":[{"sheets":4,"grain":45},{"sheets":6,"grain":30},{"sheets":7,"grain":150},{"sheets":5,"grain":135},{"sheets":9,"grain":60},{"sheets":4,"grain":45},{"sheets":6,"grain":30}],"snapshots":[],"misses":0,"is_unveiled":false},
{"picture":"peacock","hidden":[{"sheets":9,"grain":15},{"sheets":8,"grain":90},{"sheets":5,"grain":0},{"sheets":8,"grain":165},{"sheets":9,"grain":15},{"sheets":3,"grain":0},{"sheets":5,"grain":165},{"sheets":4,"grain":0},{"sheets":1,"grain":75}],"stack":[{"sheets":4,"grain":45},{"sheets":6,"grain":30},{"sheets":7,"grain":150},{"sheets":5,"grain":135},{"sheets":9,"grain":60},{"sheets":4,"grain":45},{"sheets":6,"grain":30},{"sheets":7,"grain":150},{"sheets":5,"grain":135}],"snapshots":[],"misses":0,"is_unveiled":false}
],"best_stars":[2,0,0,0,0,0],"last_opened":"fish"}

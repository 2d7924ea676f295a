{
"album/arrival/gi5C2XCiAizhl_AYLQQYLQOD7SRsLbmVBEFhogUxQx-H5p6LrfiyAMBsCcDZ4jgYAADAbAnA2eIYGQDHze4jZ/1799431904541":{"arrival":{"time":1799431904541,"progress":{"game":{"picture":{"made":{"title":"a","snapshot_limit":4,"cuts":[{"form":"disc","scale":"medium","turn":0,"x":-25,"y":0},{"form":"disc","scale":"medium","turn":0,"x":25,"y":0}]}},"hidden":[{"sheets":4,"grain":45},{"sheets":3,"grain":45}],"stack":[{"sheets":4,"grain":45},{"sheets":6,"grain":30}],"snapshots":[],"misses":0,"is_unveiled":false},"best":0}}},
"album/arrival/gi5C2XCiAizhl_AYLQQYLQOD7SRsLbmVBEFiogUxQx-H5p6LrfiyAMBsCcDZ4jgYAADAbAnA2eIYGQCc2l82Z/1799431904967":{"arrival":{"time":1799431904967,"progress":{"game":{"picture":{"made":{"title":"b","snapshot_limit":4,"cuts":[{"form":"disc","scale":"medium","turn":0,"x":-25,"y":0},{"form":"disc","scale":"medium","turn":0,"x":25,"y":0}]}},"hidden":[{"sheets":4,"grain":45},{"sheets":3,"grain":45}],"stack":[{"sheets":4,"grain":45},{"sheets":6,"grain":30}],"snapshots":[],"misses":0,"is_unveiled":false},"best":0}}},
"album/bookmark":{"bookmark":{"last_opened":"tulip","last_made":{"plan":{"title":"b","snapshot_limit":4,"cuts":[{"form":"disc","scale":"medium","turn":0,"x":-25,"y":0},{"form":"disc","scale":"medium","turn":0,"x":25,"y":0}]},"flakes":[{"sheets":4,"grain":45},{"sheets":3,"grain":45}]},"is_in_studio":true}},
"album/draft":{"draft":{"cuts":[{"form":"disc","scale":"medium","turn":0,"x":-25,"y":0},{"form":"disc","scale":"medium","turn":0,"x":25,"y":0}],"flakes":[{"sheets":9,"grain":15},{"sheets":3,"grain":45}]}},
"album/game/gi5C2XCiAizhl_AYLQQYLQOD7SRsLbmVBEFhogUxQx-H5p6LrfiyAMBsCcDZ4jgYAADAbAnA2eIYGQDHze4jZ":{"game":{"game":{"picture":{"made":{"title":"a","snapshot_limit":4,"cuts":[{"form":"disc","scale":"medium","turn":0,"x":-25,"y":0},{"form":"disc","scale":"medium","turn":0,"x":25,"y":0}]}},"hidden":[{"sheets":4,"grain":45},{"sheets":3,"grain":45}],"stack":[{"sheets":4,"grain":45},{"sheets":3,"grain":45}],"snapshots":[],"misses":0,"is_unveiled":true},"best":3}},
"album/game/gi5C2XCiAizhl_AYLQQYLQOD7SRsLbmVBEFiogUxQx-H5p6LrfiyAMBsCcDZ4jgYAADAbAnA2eIYGQCc2l82Z":{"game":{"game":{"picture":{"made":{"title":"b","snapshot_limit":4,"cuts":[{"form":"disc","scale":"medium","turn":0,"x":-25,"y":0},{"form":"disc","scale":"medium","turn":0,"x":25,"y":0}]}},"hidden":[{"sheets":4,"grain":45},{"sheets":3,"grain":45}],"stack":[{"sheets":4,"grain":45},{"sheets":6,"grain":30}],"snapshots":[{"bottom":0,"top":90}],"misses":0,"is_unveiled":false},"best":0}},
"album/game/tulip":{"game":{"game":{"picture":"tulip","hidden":[{"sheets":3,"grain":0},{"sheets":2,"grain":165},{"sheets":7,"grain":75},{"sheets":9,"grain":165},{"sheets":5,"grain":105}],"stack":[{"sheets":4,"grain":45},{"sheets":6,"grain":30},{"sheets":7,"grain":150},{"sheets":5,"grain":135},{"sheets":9,"grain":60}],"snapshots":[{"bottom":0,"top":90}],"misses":0,"is_unveiled":false},"best":0}}
}

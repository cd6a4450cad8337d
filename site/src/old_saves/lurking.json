{"seed":1,"steps":38,"year":1,"month":"october","glade":{"landmarks":[{"id":0,"name":"the home oak","spot":{"x":135,"y":215},"form":"home_oak"},{"id":1,"name":"the Toad","spot":{"x":355,"y":396},"form":{"stone":1}},{"id":2,"name":"the Loaf","spot":{"x":704,"y":434},"form":{"stone":2}},{"id":3,"name":"the Egg","spot":{"x":510,"y":237},"form":{"stone":3}},{"id":4,"name":"the Hedgehog","spot":{"x":128,"y":514},"form":{"stone":2}},{"id":5,"name":"the Tooth","spot":{"x":899,"y":333},"form":{"stone":4}},{"id":6,"name":"the Button","spot":{"x":872,"y":588},"form":{"stone":1}},{"id":7,"name":"the Pillow","spot":{"x":632,"y":94},"form":{"stone":1}},{"id":8,"name":"the lone pine","spot":{"x":910,"y":115},"form":{"tree":{"kind":"pine_nut","age":5,"picked_in":[]}}},{"id":9,"name":"the crooked oak","spot":{"x":694,"y":190},"form":{"tree":{"kind":"acorn","age":4,"picked_in":[1]}}},{"id":10,"name":"the wild hazel","spot":{"x":417,"y":48},"form":{"tree":{"kind":"hazelnut","age":4,"picked_in":[1]}}}],"next_id":11,"snow":0,"fallen":[]},"pantry":{"nuts":[{"kind":"acorn","year":1,"fate":{"buried":0}},{"kind":"hazelnut","year":1,"fate":{"buried":1}},{"kind":"pine_nut","year":1,"fate":{"buried":2}},{"kind":"acorn","year":1,"fate":{"buried":4}},{"kind":"hazelnut","year":1,"fate":{"buried":5},"tree":"the wild hazel"},{"kind":"acorn","year":1,"fate":{"buried":6}},{"kind":"hazelnut","year":1,"fate":"carried"},{"kind":"pine_nut","year":1,"fate":"carried"},{"kind":"acorn","year":1,"fate":"carried"},{"kind":"acorn","year":1,"fate":"carried","tree":"the crooked oak"}],"holes":[{"spot":{"x":428,"y":265},"is_decoy":false,"is_robbed":false},{"spot":{"x":727,"y":346},"is_decoy":false,"is_robbed":false},{"spot":{"x":605,"y":331},"is_decoy":false,"is_robbed":false},{"spot":{"x":64,"y":609},"is_decoy":true,"is_robbed":false},{"spot":{"x":343,"y":150},"is_decoy":false,"is_robbed":false},{"spot":{"x":254,"y":435},"is_decoy":false,"is_robbed":false},{"spot":{"x":585,"y":258},"is_decoy":false,"is_robbed":false}]},"twigs":{"all":["dried","bare","bare","bare","bare","bare"]},"fresh_mushrooms":1,"memories":[{"kind":"acorn","clues":[{"landmark":3,"squared_distance":7508},{"landmark":1,"squared_distance":22490},{"landmark":10,"squared_distance":47210}]},{"kind":"hazelnut","clues":[{"landmark":2,"squared_distance":8273},{"landmark":9,"squared_distance":25425},{"landmark":5,"squared_distance":29753}]},{"kind":"pine_nut","clues":[{"landmark":3,"squared_distance":17861},{"landmark":2,"squared_distance":20410},{"landmark":9,"squared_distance":27802}]},{"kind":"acorn","clues":[{"landmark":10,"squared_distance":15880},{"landmark":3,"squared_distance":35458},{"landmark":0,"squared_distance":47489}]},{"kind":"hazelnut","clues":[{"landmark":1,"squared_distance":11722},{"landmark":4,"squared_distance":22117},{"landmark":0,"squared_distance":62561}]},{"kind":"acorn","clues":[{"landmark":3,"squared_distance":6066},{"landmark":9,"squared_distance":16505},{"landmark":7,"squared_distance":29105}]}],"decoys":[{"kind":"acorn","clues":[{"landmark":4,"squared_distance":13121},{"landmark":1,"squared_distance":130050},{"landmark":0,"squared_distance":160277}]}],"searches_due":0,"mushrooms_due":0,"pits":[],"move":{"activity":{"covering":6},"from":{"x":585,"y":258},"to":{"x":585,"y":258},"faces_left":false},"jay":{"lurking":[9,6]},"journal":[{"month_began":"september"},{"left_food":[4,1]},{"picked":["hazelnut","the wild hazel"]},{"buried":["acorn","the Egg",4]},{"buried":["hazelnut","the Loaf",5]},{"buried":["pine_nut","the Egg",7]},{"jay_landed":"the Hedgehog"},"spotted_jay",{"faked":"acorn"},"jay_fooled",{"buried":["acorn","the wild hazel",6]},{"buried":["hazelnut","the Toad",5]},{"hung":0},{"month_began":"october"},{"left_food":[4,1]},{"picked":["acorn","the crooked oak"]},{"jay_landed":"the crooked oak"},{"buried":["acorn","the Egg",4]}],"family":[]}

{"seed":31,"steps":740,"year":6,"month":"october","glade":{"landmarks":[{"id":0,"name":"the home oak","spot":{"x":135,"y":215},"form":"home_oak"},{"id":1,"name":"the Toad","spot":{"x":356,"y":396},"form":{"stone":1}},{"id":2,"name":"the Loaf","spot":{"x":699,"y":439},"form":{"stone":2}},{"id":3,"name":"the Egg","spot":{"x":520,"y":255},"form":{"stone":3}},{"id":4,"name":"the Hedgehog","spot":{"x":158,"y":520},"form":{"stone":2}},{"id":5,"name":"the Tooth","spot":{"x":883,"y":317},"form":{"stone":4}},{"id":6,"name":"the Button","spot":{"x":860,"y":584},"form":{"stone":1}},{"id":7,"name":"the Pillow","spot":{"x":627,"y":72},"form":{"stone":1}},{"id":9,"name":"the crooked oak","spot":{"x":701,"y":199},"form":{"tree":{"kind":"acorn","age":9}}},{"id":12,"name":"Bramble’s 2nd hazel","spot":{"x":489,"y":409},"form":{"tree":{"kind":"hazelnut","age":4}}},{"id":13,"name":"Bramble’s pine","spot":{"x":906,"y":396},"form":{"tree":{"kind":"pine_nut","age":4}}},{"id":14,"name":"Bramble’s oak","spot":{"x":70,"y":384},"form":{"tree":{"kind":"acorn","age":4}}},{"id":15,"name":"Sorrel’s oak","spot":{"x":661,"y":364},"form":{"tree":{"kind":"acorn","age":3}}},{"id":16,"name":"Sorrel’s pine","spot":{"x":266,"y":158},"form":{"tree":{"kind":"pine_nut","age":3}}},{"id":17,"name":"Sorrel’s hazel","spot":{"x":412,"y":497},"form":{"tree":{"kind":"hazelnut","age":3}}},{"id":18,"name":"Juniper’s hazel","spot":{"x":764,"y":508},"form":{"tree":{"kind":"hazelnut","age":2}}},{"id":19,"name":"Juniper’s oak","spot":{"x":203,"y":602},"form":{"tree":{"kind":"acorn","age":2}}},{"id":20,"name":"Juniper’s 2nd hazel","spot":{"x":647,"y":610},"form":{"tree":{"kind":"hazelnut","age":2}}},{"id":21,"name":"Tansy’s oak","spot":{"x":942,"y":581},"form":{"tree":{"kind":"acorn","age":1}}},{"id":22,"name":"Tansy’s hazel","spot":{"x":427,"y":350},"form":{"tree":{"kind":"hazelnut","age":1}}},{"id":23,"name":"Tansy’s 2nd oak","spot":{"x":916,"y":492},"form":{"tree":{"kind":"acorn","age":1}}},{"id":24,"name":"Clover’s pine","spot":{"x":261,"y":471},"form":{"tree":{"kind":"pine_nut","age":0}}},{"id":25,"name":"Clover’s 2nd pine","spot":{"x":931,"y":240},"form":{"tree":{"kind":"pine_nut","age":0}}},{"id":26,"name":"Clover’s oak","spot":{"x":206,"y":413},"form":{"tree":{"kind":"acorn","age":0}}}],"next_id":27,"snow":0},"pantry":{"nuts":[{"kind":"acorn","year":1,"fate":"eaten"},{"kind":"hazelnut","year":1,"fate":"eaten"},{"kind":"pine_nut","year":1,"fate":"eaten"},{"kind":"acorn","year":1,"fate":"eaten"},{"kind":"acorn","year":1,"fate":"eaten"},{"kind":"hazelnut","year":1,"fate":"sprouted"},{"kind":"pine_nut","year":1,"fate":"eaten"},{"kind":"acorn","year":1,"fate":"eaten"},{"kind":"acorn","year":1,"fate":"stolen"},{"kind":"hazelnut","year":1,"fate":"sprouted"},{"kind":"pine_nut","year":1,"fate":"sprouted"},{"kind":"acorn","year":1,"fate":"sprouted"},{"kind":"acorn","year":2,"fate":"stolen"},{"kind":"hazelnut","year":2,"fate":"eaten"},{"kind":"pine_nut","year":2,"fate":"eaten"},{"kind":"acorn","year":2,"fate":"eaten"},{"kind":"acorn","year":2,"fate":"sprouted"},{"kind":"hazelnut","year":2,"fate":"stolen"},{"kind":"pine_nut","year":2,"fate":"sprouted"},{"kind":"acorn","year":2,"fate":"stolen"},{"kind":"acorn","year":2,"fate":"eaten"},{"kind":"hazelnut","year":2,"fate":"sprouted"},{"kind":"pine_nut","year":2,"fate":"eaten"},{"kind":"acorn","year":2,"fate":"stolen"},{"kind":"acorn","year":3,"fate":"eaten"},{"kind":"hazelnut","year":3,"fate":"eaten"},{"kind":"pine_nut","year":3,"fate":"eaten"},{"kind":"acorn","year":3,"fate":"eaten"},{"kind":"acorn","year":3,"fate":"eaten"},{"kind":"hazelnut","year":3,"fate":"sprouted"},{"kind":"pine_nut","year":3,"fate":"eaten"},{"kind":"acorn","year":3,"fate":"sprouted"},{"kind":"acorn","year":3,"fate":"stolen"},{"kind":"hazelnut","year":3,"fate":"sprouted"},{"kind":"pine_nut","year":3,"fate":"eaten"},{"kind":"acorn","year":3,"fate":"stolen"},{"kind":"acorn","year":4,"fate":"stolen"},{"kind":"hazelnut","year":4,"fate":"eaten"},{"kind":"pine_nut","year":4,"fate":"eaten"},{"kind":"acorn","year":4,"fate":"eaten"},{"kind":"acorn","year":4,"fate":"stolen"},{"kind":"hazelnut","year":4,"fate":"eaten"},{"kind":"pine_nut","year":4,"fate":"eaten"},{"kind":"acorn","year":4,"fate":"sprouted"},{"kind":"acorn","year":4,"fate":"stolen"},{"kind":"hazelnut","year":4,"fate":"sprouted"},{"kind":"pine_nut","year":4,"fate":"eaten"},{"kind":"acorn","year":4,"fate":"sprouted"},{"kind":"acorn","year":5,"fate":"eaten"},{"kind":"hazelnut","year":5,"fate":"eaten"},{"kind":"pine_nut","year":5,"fate":"eaten"},{"kind":"acorn","year":5,"fate":"stolen"},{"kind":"acorn","year":5,"fate":"stolen"},{"kind":"hazelnut","year":5,"fate":"eaten"},{"kind":"pine_nut","year":5,"fate":"sprouted"},{"kind":"acorn","year":5,"fate":"eaten"},{"kind":"acorn","year":5,"fate":"eaten"},{"kind":"hazelnut","year":5,"fate":"eaten"},{"kind":"pine_nut","year":5,"fate":"sprouted"},{"kind":"acorn","year":5,"fate":"sprouted"},{"kind":"acorn","year":6,"fate":{"buried":0}},{"kind":"hazelnut","year":6,"fate":{"buried":1}},{"kind":"pine_nut","year":6,"fate":{"buried":3}},{"kind":"acorn","year":6,"fate":"stolen"}],"holes":[{"spot":{"x":356,"y":225},"is_decoy":false,"is_robbed":false},{"spot":{"x":766,"y":334},"is_decoy":false,"is_robbed":false},{"spot":{"x":807,"y":413},"is_decoy":true,"is_robbed":false},{"spot":{"x":744,"y":586},"is_decoy":false,"is_robbed":false},{"spot":{"x":652,"y":507},"is_decoy":false,"is_robbed":true}]},"twigs":{"all":["dried","bare","bare","bare","bare","bare"]},"fresh_mushrooms":0,"memories":[{"kind":"acorn","clues":[{"landmark":16,"squared_distance":12589},{"landmark":22,"squared_distance":20666},{"landmark":3,"squared_distance":27796}]},{"kind":"hazelnut","clues":[{"landmark":15,"squared_distance":11925},{"landmark":5,"squared_distance":13978},{"landmark":2,"squared_distance":15514}]},{"kind":"pine_nut","clues":[{"landmark":18,"squared_distance":6484},{"landmark":20,"squared_distance":9985},{"landmark":6,"squared_distance":13460}]},{"kind":"acorn","clues":[{"landmark":2,"squared_distance":6833},{"landmark":20,"squared_distance":10634},{"landmark":18,"squared_distance":12545}]}],"decoys":[{"kind":"pine_nut","clues":[{"landmark":13,"squared_distance":10090},{"landmark":18,"squared_distance":10874},{"landmark":2,"squared_distance":12340}]}],"searches_due":0,"mushrooms_due":0,"pits":[],"move":{"activity":"waiting","from":{"x":235,"y":320},"to":{"x":235,"y":320},"faces_left":false},"jay":"away","journal":[{"month_began":"september"},{"left_food":[4,1]},{"buried":["acorn","Sorrel’s pine",6]},{"buried":["hazelnut","Sorrel’s oak",5]},{"jay_landed":"the Loaf"},"spotted_jay",{"faked":"pine_nut"},"jay_fooled",{"buried":["pine_nut","Juniper’s hazel",4]},{"jay_landed":"Juniper’s hazel"},{"buried":["acorn","the Loaf",4]},{"robbed":"acorn"},{"hung":0},{"month_began":"october"}],"family":[{"mushrooms":2,"kits":3},{"mushrooms":2,"kits":2},{"mushrooms":2,"kits":3},{"mushrooms":2,"kits":3},{"mushrooms":2,"kits":3}]}

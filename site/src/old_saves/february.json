{"seed":31,"steps":562,"year":4,"month":"february","glade":{"landmarks":[{"id":0,"name":"the home oak","spot":{"x":135,"y":215},"form":"home_oak"},{"id":1,"name":"the Toad","spot":{"x":356,"y":396},"form":{"stone":1}},{"id":2,"name":"the Loaf","spot":{"x":699,"y":439},"form":{"stone":2}},{"id":3,"name":"the Egg","spot":{"x":520,"y":255},"form":{"stone":3}},{"id":4,"name":"the Hedgehog","spot":{"x":158,"y":520},"form":{"stone":2}},{"id":5,"name":"the Tooth","spot":{"x":883,"y":317},"form":{"stone":4}},{"id":6,"name":"the Button","spot":{"x":860,"y":584},"form":{"stone":1}},{"id":7,"name":"the Pillow","spot":{"x":627,"y":72},"form":{"stone":1}},{"id":8,"name":"the lone pine","spot":{"x":909,"y":101},"form":{"tree":{"kind":"pine_nut","age":8}}},{"id":9,"name":"the crooked oak","spot":{"x":701,"y":199},"form":{"tree":{"kind":"acorn","age":7}}},{"id":11,"name":"Bramble’s hazel","spot":{"x":369,"y":258},"form":{"log":["hazelnut",60]}},{"id":12,"name":"Bramble’s 2nd hazel","spot":{"x":489,"y":409},"form":{"tree":{"kind":"hazelnut","age":2}}},{"id":13,"name":"Bramble’s pine","spot":{"x":906,"y":396},"form":{"tree":{"kind":"pine_nut","age":2}}},{"id":14,"name":"Bramble’s oak","spot":{"x":70,"y":384},"form":{"tree":{"kind":"acorn","age":2}}},{"id":15,"name":"Sorrel’s oak","spot":{"x":661,"y":364},"form":{"tree":{"kind":"acorn","age":1}}},{"id":16,"name":"Sorrel’s pine","spot":{"x":266,"y":158},"form":{"tree":{"kind":"pine_nut","age":1}}},{"id":17,"name":"Sorrel’s hazel","spot":{"x":412,"y":497},"form":{"tree":{"kind":"hazelnut","age":1}}},{"id":18,"name":"Juniper’s hazel","spot":{"x":764,"y":508},"form":{"tree":{"kind":"hazelnut","age":0}}},{"id":19,"name":"Juniper’s oak","spot":{"x":203,"y":602},"form":{"tree":{"kind":"acorn","age":0}}},{"id":20,"name":"Juniper’s 2nd hazel","spot":{"x":647,"y":610},"form":{"tree":{"kind":"hazelnut","age":0}}}],"next_id":21,"snow":2},"pantry":{"nuts":[{"kind":"acorn","year":1,"fate":"eaten"},{"kind":"hazelnut","year":1,"fate":"eaten"},{"kind":"pine_nut","year":1,"fate":"eaten"},{"kind":"acorn","year":1,"fate":"eaten"},{"kind":"acorn","year":1,"fate":"eaten"},{"kind":"hazelnut","year":1,"fate":"sprouted"},{"kind":"pine_nut","year":1,"fate":"eaten"},{"kind":"acorn","year":1,"fate":"eaten"},{"kind":"acorn","year":1,"fate":"stolen"},{"kind":"hazelnut","year":1,"fate":"sprouted"},{"kind":"pine_nut","year":1,"fate":"sprouted"},{"kind":"acorn","year":1,"fate":"sprouted"},{"kind":"acorn","year":2,"fate":"stolen"},{"kind":"hazelnut","year":2,"fate":"eaten"},{"kind":"pine_nut","year":2,"fate":"eaten"},{"kind":"acorn","year":2,"fate":"eaten"},{"kind":"acorn","year":2,"fate":"sprouted"},{"kind":"hazelnut","year":2,"fate":"stolen"},{"kind":"pine_nut","year":2,"fate":"sprouted"},{"kind":"acorn","year":2,"fate":"stolen"},{"kind":"acorn","year":2,"fate":"eaten"},{"kind":"hazelnut","year":2,"fate":"sprouted"},{"kind":"pine_nut","year":2,"fate":"eaten"},{"kind":"acorn","year":2,"fate":"stolen"},{"kind":"acorn","year":3,"fate":"eaten"},{"kind":"hazelnut","year":3,"fate":"eaten"},{"kind":"pine_nut","year":3,"fate":"eaten"},{"kind":"acorn","year":3,"fate":"eaten"},{"kind":"acorn","year":3,"fate":"eaten"},{"kind":"hazelnut","year":3,"fate":"sprouted"},{"kind":"pine_nut","year":3,"fate":"eaten"},{"kind":"acorn","year":3,"fate":"sprouted"},{"kind":"acorn","year":3,"fate":"stolen"},{"kind":"hazelnut","year":3,"fate":"sprouted"},{"kind":"pine_nut","year":3,"fate":"eaten"},{"kind":"acorn","year":3,"fate":"stolen"},{"kind":"acorn","year":4,"fate":"stolen"},{"kind":"hazelnut","year":4,"fate":"eaten"},{"kind":"pine_nut","year":4,"fate":"eaten"},{"kind":"acorn","year":4,"fate":"eaten"},{"kind":"acorn","year":4,"fate":"stolen"},{"kind":"hazelnut","year":4,"fate":"eaten"},{"kind":"pine_nut","year":4,"fate":"eaten"},{"kind":"acorn","year":4,"fate":{"buried":8}},{"kind":"acorn","year":4,"fate":"stolen"},{"kind":"hazelnut","year":4,"fate":{"buried":10}},{"kind":"pine_nut","year":4,"fate":"eaten"},{"kind":"acorn","year":4,"fate":{"buried":13}}],"holes":[{"spot":{"x":342,"y":610},"is_decoy":false,"is_robbed":true},{"spot":{"x":273,"y":410},"is_decoy":false,"is_robbed":false},{"spot":{"x":640,"y":275},"is_decoy":false,"is_robbed":false},{"spot":{"x":396,"y":180},"is_decoy":false,"is_robbed":false},{"spot":{"x":737,"y":604},"is_decoy":false,"is_robbed":true},{"spot":{"x":618,"y":458},"is_decoy":false,"is_robbed":false},{"spot":{"x":736,"y":334},"is_decoy":false,"is_robbed":false},{"spot":{"x":602,"y":162},"is_decoy":true,"is_robbed":false},{"spot":{"x":942,"y":581},"is_decoy":false,"is_robbed":false},{"spot":{"x":808,"y":363},"is_decoy":false,"is_robbed":true},{"spot":{"x":427,"y":350},"is_decoy":false,"is_robbed":false},{"spot":{"x":685,"y":123},"is_decoy":false,"is_robbed":false},{"spot":{"x":474,"y":121},"is_decoy":true,"is_robbed":false},{"spot":{"x":916,"y":492},"is_decoy":false,"is_robbed":false}]},"twigs":{"all":["bare","bare","moldy","bare","bare","bare"]},"fresh_mushrooms":0,"memories":[],"decoys":[],"searches_due":0,"mushrooms_due":0,"pits":[{"x":808,"y":363},{"x":513,"y":327},{"x":415,"y":366},{"x":685,"y":123},{"x":983,"y":454},{"x":813,"y":423}],"move":{"activity":"resting","from":{"x":235,"y":320},"to":{"x":235,"y":320},"faces_left":true},"jay":"away","journal":[{"month_began":"september"},{"left_food":[4,1]},{"jay_landed":"Sorrel’s hazel"},{"buried":["acorn","Sorrel’s hazel",7]},{"robbed":"acorn"},{"buried":["hazelnut","the Toad",4]},{"buried":["pine_nut","Sorrel’s oak",5]},{"buried":["acorn","Bramble’s hazel",4]},{"hung":0},{"month_began":"october"},{"left_food":[4,1]},{"jay_landed":"the Button"},{"buried":["acorn","Juniper’s 2nd hazel",5]},{"robbed":"acorn"},{"buried":["hazelnut","the Loaf",4]},{"buried":["pine_nut","Sorrel’s oak",4]},{"jay_landed":"the Egg"},"spotted_jay",{"faked":"acorn"},"jay_fooled",{"buried":["acorn","the Button",4]},{"hung":1},{"month_began":"november"},{"left_food":[4,1]},{"jay_landed":"the Loaf"},{"buried":["acorn","the Tooth",4]},{"robbed":"acorn"},{"buried":["hazelnut","the Toad",4]},{"buried":["pine_nut","the Pillow",4]},{"jay_landed":"the Egg"},"spotted_jay",{"faked":"acorn"},"jay_fooled",{"buried":["acorn","Bramble’s pine",5]},{"hung":2},{"month_began":"december"},{"molded":1},{"snowed":3},{"recalled":["acorn",3]},{"found_robbed":"acorn"},{"recalled":["hazelnut",2]},{"found":"hazelnut"},{"recalled":["pine_nut",3]},{"found":"pine_nut"},{"recalled":["acorn",3]},{"found":"acorn"},"ate_mushroom",{"month_began":"january"},{"snowed":8},{"felled":"Bramble’s hazel"},{"recalled":["acorn",0]},{"gave_up":"acorn"},{"recalled":["hazelnut",2]},{"found":"hazelnut"},{"recalled":["pine_nut",2]},{"found":"pine_nut"},{"recalled":["acorn",1]},{"gave_up":"acorn"},"ate_mushroom",{"month_began":"february"},{"snowed":8},{"recalled":["acorn",2]},{"found_robbed":"acorn"},{"recalled":["hazelnut",2]},{"gave_up":"hazelnut"},{"recalled":["pine_nut",2]},{"found":"pine_nut"},{"recalled":["acorn",1]},{"gave_up":"acorn"}],"family":[{"mushrooms":2,"kits":3},{"mushrooms":2,"kits":2},{"mushrooms":2,"kits":3}]}

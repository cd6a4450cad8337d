{"seed":31,"steps":1,"year":1,"month":"september","glade":{"landmarks":[{"id":0,"name":"the home oak","spot":{"x":135,"y":215},"form":"home_oak"},{"id":1,"name":"the Toad","spot":{"x":356,"y":396},"form":{"stone":1}},{"id":2,"name":"the Loaf","spot":{"x":699,"y":439},"form":{"stone":2}},{"id":3,"name":"the Egg","spot":{"x":520,"y":255},"form":{"stone":3}},{"id":4,"name":"the Hedgehog","spot":{"x":158,"y":520},"form":{"stone":2}},{"id":5,"name":"the Tooth","spot":{"x":883,"y":317},"form":{"stone":4}},{"id":6,"name":"the Button","spot":{"x":860,"y":584},"form":{"stone":1}},{"id":7,"name":"the Pillow","spot":{"x":627,"y":72},"form":{"stone":1}},{"id":8,"name":"the lone pine","spot":{"x":909,"y":101},"form":{"tree":{"kind":"pine_nut","age":5}}},{"id":9,"name":"the crooked oak","spot":{"x":701,"y":199},"form":{"tree":{"kind":"acorn","age":4}}},{"id":10,"name":"the wild hazel","spot":{"x":455,"y":63},"form":{"tree":{"kind":"hazelnut","age":4}}}],"next_id":11,"snow":0},"pantry":{"nuts":[{"kind":"acorn","year":1,"fate":"carried"},{"kind":"hazelnut","year":1,"fate":"carried"},{"kind":"pine_nut","year":1,"fate":"carried"},{"kind":"acorn","year":1,"fate":"carried"}],"holes":[]},"twigs":{"all":["bare","bare","bare","bare","bare","bare"]},"fresh_mushrooms":1,"memories":[],"decoys":[],"searches_due":0,"mushrooms_due":0,"pits":[],"move":{"activity":"carrying","from":{"x":520,"y":545},"to":{"x":486,"y":325},"faces_left":true},"jay":"away","journal":[{"month_began":"september"},{"left_food":[4,1]}],"family":[]}

{"id":{"item":"s","number":1},"design":{"notes":[],"members":{"x":{"item":"p","placement":{"x":0.000,"y":0.000,"turn":0.000,"is_flipped":false}}},"mates":[],"holes":{"a":{"exposed":{"member":"x","hole":"a"}}}},"pins":{"p":1},"holes":{"a":{"x":0.000,"y":0.000,"diameter":8.000}}}
f006bb1ca05121402f7fcd0257c6aa67a53162b79b2b561606e777233bc95d6e

{"id":{"item":"s","number":1},"design":{"notes":[],"members":{"x":{"item":"p","placement":{"x":1.000,"y":2.000,"turn":30.000,"is_flipped":true}}},"mates":[{"first":{"member":"x","hole":"a"},"second":{"member":"x","hole":"a"},"tolerance":{"offset":0.500,"smallest":8.000,"largest":8.500}}],"holes":{"a":{"exposed":{"member":"x","hole":"a"}}}},"pins":{"p":1},"holes":{"a":{"x":87.603,"y":52.000,"diameter":8.000}}}
e1c8ecfc19783b9a3585d3d9cf35cc7f389dd9822b6c171ef864f57e7e78472a

{"id":{"item":"p","number":1},"design":{"notes":["3 mm \"steel\""],"members":{},"mates":[],"holes":{"a":{"drilled":{"x":100.001,"y":0.000,"diameter":8.000}}}},"pins":{},"holes":{"a":{"x":100.001,"y":0.000,"diameter":8.000}}}
6855ef628b4dc2ab6817a22fbaa18d29cded834a0424c65336eefea256ad47b5

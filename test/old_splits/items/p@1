{"id":{"item":"p","number":1},"design":{"notes":[],"members":{},"mates":[],"holes":{"a":{"drilled":{"x":0.000,"y":0.000,"diameter":8.000}}}},"pins":{},"holes":{"a":{"x":0.000,"y":0.000,"diameter":8.000}}}
4dbe035c7fcb69c5bf52b20fc8d5f4705aabf755e4a45850cb51495da4ed31ef

{"id":{"item":"p-alt1","number":1},"design":{"notes":[],"members":{},"mates":[],"holes":{}},"pins":{},"holes":{}}
5673140a7f3345c39f5b094f90a031845ec1067ebe089952303636c33982e350

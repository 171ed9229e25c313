{"id":{"item":"p-alt1","number":2},"design":{"notes":["painted"],"members":{},"mates":[],"holes":{}},"pins":{},"holes":{}}
3869af9822b722f0417e2e9c46daf89b959288f75c1097d5eff5f2d235e21e16

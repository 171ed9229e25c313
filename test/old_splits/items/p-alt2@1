{"id":{"item":"p-alt2","number":1},"design":{"notes":[],"members":{},"mates":[],"holes":{}},"pins":{},"holes":{}}
b58ca42447fcfa7d43c5fee9f6e6a428147a5e375554ef0e6a6bcd57264fa640

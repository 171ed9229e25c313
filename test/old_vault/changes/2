{"number":2,"event":{"released":{"label":"spring","id":{"item":"s","number":1}}}}
f37b111e96b40fd87b4e49c0e62716de63b45183fc0d9101479167e7bc4befac

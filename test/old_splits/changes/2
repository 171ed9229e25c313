{"number":2,"event":{"saved":{"work_digest":"720842d6721231af55f860c9c44c366e7aad05bc2f11518c9e346bfa66305659","items":[{"id":{"item":"p-alt1","number":1},"outcome":{"split":[{"item":"p","number":1},{"breaks":["s",{"no_hole":{"member":"x","hole":"a"}}]}]}}]}}}
2bc5aa114b7bfbfcb6e212043695d9245f6a892d2c210c004b53dd4491fdccf2

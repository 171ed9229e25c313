{"number":4,"event":{"saved":{"work_digest":"720842d6721231af55f860c9c44c366e7aad05bc2f11518c9e346bfa66305659","items":[{"id":{"item":"p-alt2","number":1},"outcome":{"split":[{"item":"p","number":1},{"breaks":["s",{"no_hole":{"member":"x","hole":"a"}}]}]}}]}}}
3ad0f7760af373996e900fe92cecd5f7e1dfa4b6949e1817e4e803ba7e455766

{"number":1,"event":{"saved":{"work_digest":"f28b69180fff6cca738e38d68ca7ed815a1c146a613cb0e9640fd5e1da4a54ef","items":[{"id":{"item":"p","number":1},"outcome":"added"},{"id":{"item":"s","number":1},"outcome":"added"}]}}}
ec0d894b2ed250aa06fd3955483b19f4b1996c1c8a4984c64097ecbc762b4501

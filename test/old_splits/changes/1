{"number":1,"event":{"saved":{"work_digest":"f6e59508ee411e682310096da056d7bbc42ef75e932cfd243c7d9593616a43d3","items":[{"id":{"item":"p","number":1},"outcome":"added"},{"id":{"item":"s","number":1},"outcome":"added"}]}}}
75c14ac777e424a61796ab7fd13030be16845bd06dc9657a2f819cbe698323a1

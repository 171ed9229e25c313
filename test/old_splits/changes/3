{"number":3,"event":{"saved":{"work_digest":"530b4b8d6c33b5ed05cc403b2d6bb47a1123413102508dce7017d906da735d5f","items":[{"id":{"item":"p-alt1","number":2},"outcome":"revised"}]}}}
3d2d668346645914780f4a35b56668eb72dab4cd78991edaf1a98629f66ffc11

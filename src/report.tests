import ./helpers { edited, save_edits, stocked, work_on }
import ./saver

test "a split says why, who keeps the old item, and what changes in each list" {
  var store = stocked()
  expect save_edits(edit store, ["rocker"], [("tip at 100 0", "tip at 100.3 0")]).report == """
    Spread
      new part      link@1 -> link-alt1@1
                    it would break lift: link.tip and base.front are 0.3 mm apart, and may be 0.2
                    link stays in arm, lift
      new assembly  arm@1 -> arm-alt1@1
                    it's shared, and would carry the changed link to others
                    arm stays in glider
      updated       rocker@1 -> rocker@2

    Parts list of arm-alt1@1
         1  bracket@1
      -  1  link@1
      +  1  link-alt1@1

    Parts list of rocker@2
      -  1  arm@1
      +  1  arm-alt1@1
         1  rail@1

    """
}

test "a list is printed if a quantity changes, and not if only a note does" {
  var store = stocked()
  noted = work_on(store, ["rocker"], [("rocker@1", "rocker@1\nnote oiled")])
  expect saver.save(edit store, noted).report == "Spread\n  revised  rocker@1 -> rocker@2\n"
  expect saver.save(edit store, edited(noted, "rocker@1", "rocker@2\nuse spare rail at 0 0")).report
    .ends_with("Parts list of rocker@3\n     1  arm@1\n  -  1  rail@1\n  +  2  rail@1\n")
}

test "a full parts list multiplies quantities through the levels" {
  expect parts_list(stocked().vault, Id { item: "glider", number: 1 }) == """
    Parts list of glider@1
      2  arm@1      assembly
      2  bracket@1  part
      2  link@1     part
      1  rail@1     part

    """
}

test "a quantity can be beyond 64 bits" {
  var text = "part n0\n"
  for n in 0..70 {
    text += "assembly n{n + 1}\nuse a n{n} at 0 0\nuse b n{n} at 0 0\n"
  }

  expect parts_list(stocked(text).vault, Id { item: "n70", number: 1 })
    .contains("1180591620717411303424  n0@1")
}

test "the catalog says where each item is used" {
  store = stocked("part nut\nassembly b\nuse x nut at 0 0\nassembly a\nuse x nut at 0 0")
  expect catalog(store.vault)
    == "Items\n  a@1    assembly\n  b@1    assembly\n  nut@1  part      in a, b\n"
}

test "the catalog says where each item that was split off came from" {
  var store = stocked()
  _ = save_edits(edit store, ["rocker"], [("tip at 100 0", "tip at 100.3 0")])
  _ = store.add_release("spring", Id { item: "lift", number: 1 })
  expect catalog(store.vault).ends_with("""
    rocker@2     assembly

    Origins
      arm-alt1   from arm@1
      link-alt1  from link@1

    Releases
      spring  lift@1

    """)
}

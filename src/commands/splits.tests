// Saves edits that make new items, reuse them or clash, and reads the reports.
import server/scenarios { run_command, write_file }
import ../main { draft, error, output_of, text_of, with_vault }
import ../recliners { recliners }

// README.md's range, with a third user of the arm.
const four_mechanisms = recliners + """
  assembly swivel
    use arm arm at 40 0 turn 45
    use base post at 0 0
    mate arm.pivot base.front within 0.5 diameter 8 to 8.5

  part post
    hole front at 40 0 diameter 8.3

  """

test "one designer names a longer link, and the next one reuses it" with scenarios {
  with_vault(four_mechanisms, () => {
    draft("work", "rocker", [("link@1", "link@1 as LK-300"), ("steel", "aluminium")])
    expect output_of("preview v work") == """
      Spread
        new part      link@1 -> LK-300@1
                      you asked for it
                      link stays in arm, lift
        new assembly  arm@1 -> arm-alt1@1
                      it's shared, and would carry the changed link to others
                      arm stays in glider, swivel
        updated       rocker@1 -> rocker@2

      Parts list of arm-alt1@1
        +  1  LK-300@1
           1  bracket@1
        -  1  link@1

      Parts list of rocker@2
        -  1  arm@1
        +  1  arm-alt1@1
           1  rail@1

      This is a preview. Nothing was saved.

      """

    draft("work", "rocker", [("link@1", "link@1 as LK-200"), ("tip at 100 ", "tip at 100.3 ")])
    expect output_of("save v work") == """
      Spread
        new part      link@1 -> LK-200@1
                      you asked for it
                      link stays in arm, lift
        new assembly  arm@1 -> arm-alt1@1
                      it's shared, and would carry the changed link to others
                      arm stays in glider, swivel
        updated       rocker@1 -> rocker@2

      Parts list of arm-alt1@1
        +  1  LK-200@1
           1  bracket@1
        -  1  link@1

      Parts list of rocker@2
        -  1  arm@1
        +  1  arm-alt1@1
           1  rail@1

      Saved.

      """

    draft("work", "glider", [("tip at 100 ", "tip at 100.3 ")])
    expect output_of("save v work") == """
      Spread
        reused   link@1 -> LK-200@1
                 it would break lift: link.tip and base.front are 0.3 mm apart, and may be 0.2
                 link stays in arm, lift
        reused   arm@1 -> arm-alt1@1
                 it's shared, and would carry the changed link to others
                 arm stays in swivel
        updated  glider@1 -> glider@2

      Parts list of glider@2
        -  2  arm@1
        +  2  arm-alt1@1
           1  rail@1

      Saved.

      """

    draft("work", "swivel", [
      ("swivel@1", "swivel@1 as swivel-xl"),
      ("arm at 40", "arm at 60"),
      ("front at 40", "front at 60"),
    ])
    expect output_of("preview v work") == """
      Spread
        new part      post@1 -> post-alt1@1
                      it would break swivel: arm.pivot and base.front are 20 mm apart, and may be 0.5
                      post stays in swivel
        new assembly  swivel@1 -> swivel-xl@1
                      you asked for it

      Parts list of swivel-xl@1
           1  arm@1
        -  1  post@1
        +  1  post-alt1@1

      This is a preview. Nothing was saved.

      """

    draft("work", "swivel", [("link@1", "link@1 as LK-200"), ("tip at 100 ", "tip at 100.4 ")])
    expect run_command("save v work") == error(
      1,
      "link can't be saved as LK-200: that name is taken, by an item of its family with another design",
    )
    expect output_of("list v") == """
      Items
        LK-200@1    part      in arm-alt1
        arm@1       assembly  in swivel
        arm-alt1@1  assembly  in glider, rocker
        bracket@1   part      in arm, arm-alt1
        glider@2    assembly
        lift@1      assembly
        link@1      part      in arm, lift
        post@1      part      in swivel
        rail@1      part      in glider, lift, rocker
        rocker@2    assembly
        swivel@1    assembly

      Origins
        LK-200    from link@1
        arm-alt1  from arm@1

      """
  })
}

test "a reuse that leaves nothing to write is shown, and still rewrites the file" with scenarios {
  with_vault(() => {
    draft("work", "link", [("tip at 100 0", "tip at 120 0")])
    write_file("twin", text_of("work") + "\n")
    _ = output_of("save v work")
    head = text_of("v/head")
    for command in ["preview v twin", "save v twin"] {
      expect output_of(command) == """
        Spread
          reused  link@1 -> link-alt1@1
                  it would break arm: link.tip and bracket.rivet are 20 mm apart, and may be 0.5
                  link stays in arm, lift

        There is nothing to save.

        """
    }

    expect text_of("twin") == text_of("work") and text_of("v/head") == head
  })
}

// The swivel mates a pin with the arm, and the sofa mates two holes of one hinge.
const five_mechanisms = recliners + """
  part pin
    hole eye at 0 0 diameter 8

  assembly swivel
    use a arm at 0 0
    use p pin at 0 0
    mate a.pivot p.eye within 0.3 diameter 8 to 8.5

  assembly hinge
    use l link at 0 0
    use b bracket at 100 0
    expose l.tip as x
    expose b.rivet as y

  assembly sofa
    use h hinge at 0 0
    mate h.x h.y within 0.2 diameter 8 to 8.5

  """

test "a pin that only clashes with an arm that's new anyway keeps its number" with scenarios {
  with_vault(five_mechanisms, () => {
    draft("work", "rocker pin", [
      ("tip at 100 ", "tip at 100.15 "),
      ("front at 40 ", "front at 40.1 "),
      ("link at 0 0", "link at 0 0.2"),
      ("eye at 0 0", "eye at 0 -0.2"),
    ])
    expect output_of("preview v work") == """
      Spread
        new part      link@1 -> link-alt1@1
                      it would break lift: link.tip and base.front are 0.25 mm apart, and may be 0.2
                      link stays in arm, hinge, lift
        new assembly  arm@1 -> arm-alt1@1
                      it's shared, and would carry the changed link to others
                      arm stays in glider, swivel
        revised       pin@1 -> pin@2
        new part      rail@1 -> rail-alt1@1
                      it would break lift: link.tip and base.front are 0.25 mm apart, and may be 0.2
                      rail stays in glider, lift
        updated       rocker@1 -> rocker@2
        updated       swivel@1 -> swivel@2

      Parts list of arm-alt1@1
           1  bracket@1
        -  1  link@1
        +  1  link-alt1@1

      Parts list of rocker@2
        -  1  arm@1
        +  1  arm-alt1@1
        -  1  rail@1
        +  1  rail-alt1@1

      Parts list of swivel@2
           1  arm@1
        -  1  pin@1
        +  1  pin@2

      This is a preview. Nothing was saved.

      """
  })
}

test "a note isn't blamed for a clash between the parts of its assembly" with scenarios {
  with_vault(five_mechanisms, () => {
    draft("work", "hinge", [
      ("tip at 100 ", "tip at 100.15 "),
      ("rivet at 0 ", "rivet at -0.15 "),
      ("hinge@1", each("hinge@1", "hinge@1\n  note painted")),
    ])
    expect output_of("preview v work") == """
      Spread
        new part      bracket@1 -> bracket-alt1@1
                      it would break sofa: h.x and h.y are 0.3 mm apart, and may be 0.2
                      bracket stays in arm, hinge
        new part      link@1 -> link-alt1@1
                      it would break sofa: h.x and h.y are 0.3 mm apart, and may be 0.2
                      link stays in arm, hinge, lift
        new assembly  hinge@1 -> hinge-alt1@1
                      it's shared, and would carry the changed bracket to others
                      hinge stays in sofa

      Parts list of hinge-alt1@1
        -  1  bracket@1
        +  1  bracket-alt1@1
        -  1  link@1
        +  1  link-alt1@1

      This is a preview. Nothing was saved.

      """
  })
}

// `width`, `places` and `cut-off`, which answer from an index.
import server/scenarios { CommandResult, read_file_bytes, run_command, write_file }
import ../main { demo, prints, refuses, with_index_built }

test "width gives each kind of answer" with scenarios {
  with_index_built(() => {
    expect run_command("width town elm-1st main-1st") == prints("915 mm, limited by second-100")
    expect run_command("width town elm-1st main-1st --chair 915")
      == prints("915 mm, limited by second-100\nfits a chair of 915 mm: yes")
    expect run_command("width town elm-1st main-1st --chair 916")
      == prints("915 mm, limited by second-100\nfits a chair of 916 mm: no")
    expect run_command("width town creek-end main-1st --chair 1")
      == prints("no known step-free route: creek-bridge is unmeasured\nfits a chair of 1 mm: no")
    expect run_command("width town creek-end hill-top")
      == prints("no step-free route: hill-stairs has steps")
    expect run_command("width town farm-north main-1st")
      == prints("no route: no sidewalks connect them")
    expect run_command("width town hill-top hill-top --chair 900")
      == prints("same corner: nothing limits the width\nfits a chair of 900 mm: yes")
  })
}

test "places gives the best way into each" with scenarios {
  with_index_built(() => {
    expect run_command("places town places.csv elm-1st --chair 915") == prints("""
      place,entrance,limit,width_mm,segment,fits
      Library,library-side,width,915,second-100,yes
      School,school-gym,width,815,school-path,no
      Hill Church,hill-top,steps,,hill-stairs,no
      """)

    write_file("odd.csv", "place,corner\n\"Barn, North\",farm-north\nMill,creek-end\n=1,elm-1st\n")
    expect run_command("places town odd.csv elm-1st") == prints("""
      place,entrance,limit,width_mm,segment
      "Barn, North",farm-north,unconnected,,
      Mill,creek-end,unmeasured,,creek-bridge
      "'=1","elm-1st","none","",""
      """)

    write_file("typo.csv", "place,corner\nSchool,school-jim\n")
    expect run_command("places town typo.csv elm-1st")
      == refuses("typo.csv:2: no segment ends at corner \"school-jim\"")
  })
}

test "cut-off gives each reason, and leaves out a block that the chair just fits" with scenarios {
  with_index_built(() => {
    expect run_command("cut-off town places.csv blocks.csv --chair 915") == prints("""
      block,corner,place,limit,width_mm,segment
      1003,main-3rd,School,width,815,school-path
      1004,creek-end,Library,unmeasured,,creek-bridge
      1005,main-2nd,Hill Church,steps,,hill-stairs
      1006,farm-south,School,unconnected,,
      1007,quarry-road,School,unmapped,,
      """)
    wider = run_command("cut-off town places.csv blocks.csv --chair 916")
    expect wider.stdout.lines()[1] == "1002,elm-1st,Library,width,915,second-100"

    write_file("typo.csv", demo.blocks + "1008,main-1st,Libary\n")
    expect run_command("cut-off town places.csv typo.csv --chair 915")
      == refuses("typo.csv:10: there's no polling place named \"Libary\"")
  })
}

test "a question that can't be answered prints no answer" with scenarios {
  with_index_built(() => {
    expect run_command("width town oak oak") == refuses("no segment ends at corner \"oak\"")
    expect run_command("width segments.csv a b")
      == refuses("segments.csv: this isn't an index that `stepfree build` wrote")
    write_file("cut", (read_file_bytes("town") else panic("the index was saved"))[..100])
    expect run_command("width cut a b") == refuses("cut: the index is damaged, so build it again")
    expect run_command("width lost a b")
      == CommandResult { exit_code: 2, stderr: "stepfree: \"lost\": no such file or folder\n" }
    expect run_command("width town elm-1st main-1st --chair 0").exit_code == 2
  })
}

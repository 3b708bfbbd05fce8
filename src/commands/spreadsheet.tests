// Every command, on a survey as a spreadsheet saves it. One id needs a guard, and one name quotes.
import server/scenarios { run_command, write_file }
import ../main { Files, plan_command, prints, refuses, with_files }

const saved = Files {
  segments: "\u{feff}Steps,Note, Width_mm ,To,From,Segment,Cost\r\n"
    + "0,,1500,b,a,high-1,\r\n"
    + "0,\"pole, north side\", 915 ,c,b,high-2,300\r\n"
    + "2,,2000,c,a,short-stairs,800\r\n"
    + "0,,1200,gym,c,gym-path,\r\n"
    + "0,,760,front,b,=gate,120\r\n"
    + ",,,,,,\r\n"
    + ",not yet walked,1400,creek,c,creek-lane,50\r\n"
    + "6,,,hill,b,hill-steps,900\r\n"
    + "0,,1000,farm-2,farm-1,farm-track,\r\n",
  places: "place,corner\nSchool,front\n\"Hall, North\",a\nSchool,gym\nLibrary,front\nChapel,hill\n",
  blocks: "block,corner,place\n1,a,School\n2,c,Library\n3,creek,\"Hall, North\"\n"
    + "3,c,\"Hall, North\"\n4,b,Chapel\n5,farm-1,School\n6,quarry,School\n",
}

fn with_its_index(scene: fn()) {
  with_files(saved, () => {
    expect run_command("build segments.csv --out town.index")
      == prints("corners: 9\nsegments: 8 (2 with steps, 1 unmeasured)\nindex: 197 bytes")
    scene()
  })
}

test "width answers from it, until the index is damaged" with scenarios {
  with_its_index(() => {
    expect run_command("width town.index a gym --chair 915")
      == prints("915 mm, limited by high-2\nfits a chair of 915 mm: yes")
    expect run_command("width town.index creek a --chair 1")
      == prints("no known step-free route: creek-lane is unmeasured\nfits a chair of 1 mm: no")

    write_file("town.index", "STEPFRE1 and the rest is damaged\n")
    expect run_command("width town.index a b")
      == refuses("town.index: the index is damaged, so build it again")
  })
}

test "places and cut-off quote a row from the guarded cell on" with scenarios {
  with_its_index(() => {
    expect run_command("places town.index places.csv a --chair 915") == prints("""
      place,entrance,limit,width_mm,segment,fits
      School,gym,width,915,high-2,yes
      "Hall, North",a,none,,,yes
      Library,front,width,760,"'=gate","no"
      Chapel,hill,steps,,hill-steps,no
      """)
    expect run_command("cut-off town.index places.csv blocks.csv --chair 915") == prints("""
      block,corner,place,limit,width_mm,segment
      2,c,Library,width,760,"'=gate"
      3,creek,"Hall, North",unmeasured,,creek-lane
      4,b,Chapel,steps,,hill-steps
      5,farm-1,School,unconnected,,
      6,quarry,School,unmapped,,
      """)

    write_file("typo.csv", saved.blocks + "7,a,Libary\n")
    expect run_command("cut-off town.index places.csv typo.csv --chair 915")
      == refuses("typo.csv:9: there's no polling place named \"Libary\"")
  })
}

test "plan quotes the whole of that row" with scenarios {
  with_files(saved, () => {
    expect run_command(plan_command) == prints("""
      step,place,segment,work,cost,spent,reconnected,still_cut_off
      0,,,,,,,5
      1,"Hall, North",creek-lane,survey,50,50,1,4
      "2","Library","'=gate","widen","120","170","1","3"
      3,Chapel,hill-steps,ramp+survey,900,1070,1,2
      """)
  })
}

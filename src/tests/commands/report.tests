// How many more failures the report says that each wedding can survive.
import server/scenarios { CommandResult, remove_file, write_file }
import ../../main { scene }
import ../helpers {
  catalog_path, damage, holders, ok, outlook, part_path, plug_in, shoot, start_pool, stripes,
  unplug,
}

test "the report gives each wedding the margin of its weakest photo" with scenarios {
  scene(() => {
    start_pool("a=900 b=900 c=900 d=900 e=900")
    shoot("lee", [60, 60])
    shoot("kim", [5])
    shoot("ada", [5, 5])
    for wedding in ["lee", "kim", "ada"] { _ = ok("add {wedding} {wedding}") }
    expect holders("volume-000001", "a b c d e") == "b c d e"
    _ = ok("report")

    unplug("b")
    remove_file(part_path("d", "volume-000001"))
    expect stripes("report") == CommandResult {
      exit_code: 1,
      stdout: """
        WEDDING  PHOTOS  MIRRORED   SIZE  CAN SURVIVE
        lee           2         0  120 B  no more failures
        ada           2         2   10 B  1 more failure
        kim           1         1    5 B  1 more failure
        missing drives: b

        """,
    }

    write_file(part_path("e", "volume-000001"), "cut short")
    expect outlook("lee") == "2 photos may be lost"
    plug_in("b")
    expect (outlook("lee"), outlook("kim")) == ("no more failures", "2 more failures")
  })
}

test "a wedding is no safer than the catalog that lists it" with scenarios {
  scene(() => {
    start_pool("a b c d")
    shoot("lee", [100])
    _ = ok("add lee lee")
    for drive in ["a", "b"] { damage(catalog_path(drive), 30) }
    expect outlook("lee") == "1 more failure"
    expect stripes("report").stdout
      .ends_with("the newest catalog is on only 2 drives. Run repair\n")
    expect stripes("repair").exit_code == 0
    expect outlook("lee") == "2 more failures"
  })
}

test parse {
  "pid"           => [:field("pid")]
  "se.vruntime"   => [:field("se"), :field("vruntime")]
  "grid[10][0]"   => [:field("grid"), :index(10), :index(0)]
  "fds[2]->größe" => [:field("fds"), :index(2), :follow, :field("größe")]
}

fn error_position(path: Str) -> Size? {
  _ = parse(path) catch e { return e.position }
  none
}

test error_position {
  ""                        => 0
  ".a"                      => 0
  "[0]"                     => 0
  "a."                      => 2
  "a..b"                    => 2
  "a->"                     => 3
  "a-b"                     => 1
  "a b"                     => 1
  "a[]"                     => 2
  "a[-1]"                   => 2
  "a[1"                     => 3
  "a[1]b"                   => 4
  "a[99999999999999999999]" => 2
}

type Piece = dot | arrow | index(Size)

test "a path that's written out parses back to its steps" (pieces: List<Piece>) {
  var path = "start", steps: List<Step> = [:field("start")]
  for piece in pieces {
    match piece {
      :dot => {
        path.add(".x")
        steps.push(:field("x"))
      }
      :arrow => {
        path.add("->y_2")
        steps.append([:follow, :field("y_2")])
      }
      :index(n) => {
        path.add("[{n}]")
        steps.push(:index(n))
      }
    }
  }

  expect parse(path) == steps
}

import ./examples { change }
import ./folder { root }

const rounding = 0.000001

type Positive = Int where 1 <= it <= 200

test "tiles nest as their folders do, and share the room by their files" {
  files =
    change("Ana", "Ben", "api/auth/a.go web/ui/b.ts web/app/c.ts web/app/d.ts web/app/e.ts").files
  [web, api] = tiles(files, root, 500.0, 100.0) else panic("there should be two tiles")
  expect (web.folder, web.frame) == (Folder("web"), Frame { width: 80.0, height: 100.0 })
  expect (api.folder, api.frame) == (Folder("api"), Frame { x: 80.0, width: 20.0, height: 100.0 })
  expect web.children == [
    Tile { folder: Folder("web/app"), frame: Frame { width: 75.0, height: 100.0 }, children: [] },
    Tile {
      folder: Folder("web/ui"),
      frame: Frame { x: 75.0, width: 25.0, height: 100.0 },
      children: [],
    },
  ]
}

test "four equal weights divide a square into squares" {
  frames = squarify([1.0, 1.0, 1.0, 1.0], Frame { width: 2.0, height: 2.0 })
  expect frames.all(frame => frame.width == 1.0 and frame.height == 1.0)
}

test "each frame has its share, stays inside and overlaps no other" (
  counts: List<Positive>,
  wide: Positive,
  high: Positive,
) {
  (weights, width, height) = (counts.map(count => F64(count)), F64(wide), F64(high))
  frames = squarify(weights, Frame { width, height })
  expect frames.size == weights.size
  for index, frame in frames {
    share = frame.width * frame.height / (width * height)
    expect (share - weights[index] / weights.sum()).abs() < rounding
    expect frame.x >= 0.0 and frame.x + frame.width < width + rounding
    expect frame.y >= 0.0 and frame.y + frame.height < height + rounding
    expect frames[..index].all(other => is_before(frame, other) or is_before(other, frame))
  }
}

fn is_before(a: Frame, b: Frame) -> Bool {
  a.x + a.width < b.x + rounding or a.y + a.height < b.y + rounding
}

expect tiles([], root, 1.0, 1.0).is_empty()

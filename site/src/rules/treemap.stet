// Lays folders out as a squarified treemap (Bruls, Huizing and van Wijk, 2000).
import ./folder { Folder }
import ./reviews { File }

pub data Frame { x: F64 = 0.0, y: F64 = 0.0, width: F64, height: F64 }

// `frame` is in percent of the parent's, so the map can stretch without being laid out again.
pub data Tile { key folder: Folder, frame: Frame, children: List<Tile> }

// A tile for each subfolder of `parent`, with an area that follows its number of files. They're as
// square as they can be when `parent` is drawn at this width and height.
pub fn tiles(files: [File], parent: Folder, width: F64, height: F64) -> List<Tile> {
  subfolders = count_files(files, parent).sorted_by(((_, count)) => -count)
  frames = squarify(subfolders.map(((_, count)) => F64(count)), Frame { width, height })
  List.filled_by(frames.size, index => {
    (folder, frame) = (subfolders[index].0, frames[index])
    children = tiles(files, folder, frame.width, frame.height)
    Tile { folder, frame: frame.in_percent(width, height), children }
  })
}

// The folders directly inside `parent`, each with the number of files anywhere below it.
fn count_files(files: [File], parent: Folder) -> List<(Folder, Int)> {
  var counts = Map<Folder, Int>()
  for file in files {
    if parent.holds(file.folder) and file.folder != parent {
      counts.get_or_insert(file.folder.trail()[parent.names.size + 1], 0) += 1
    }
  }

  counts.map((folder, count) => (folder, count))
}

// Cuts strips off the frame, and gives each strip as many weights as keep its tiles squarest.
fn squarify(weights: [F64], frame: Frame) -> List<Frame> {
  if weights.is_empty() { return [] }
  if frame.height > frame.width {
    return squarify(weights, frame.transposed()).map(part => part.transposed())
  }

  var strip = left_strip(weights, 1, frame)
  while strip.size < weights.size {
    longer = left_strip(weights, strip.size + 1, frame)
    if worst_ratio(longer) > worst_ratio(strip) { break }
    strip = longer
  }

  rest = Frame { ..frame, x: frame.x + strip[0].width, width: frame.width - strip[0].width }
  strip + squarify(weights[strip.size..], rest)
}

// Stacks the first `count` weights down the frame's left side.
fn left_strip(weights: [F64], count: Size, frame: Frame) -> List<Frame> {
  total = weights[..count].sum()
  List.filled_by(count, index => Frame {
    x: frame.x,
    y: frame.y + frame.height * weights[..index].sum() / total,
    width: frame.width * total / weights.sum(),
    height: frame.height * weights[index] / total,
  })
}

fn worst_ratio(frames: [Frame]) -> F64 {
  var worst = 1.0
  for frame in frames {
    worst = max(worst, max(frame.width / frame.height, frame.height / frame.width))
  }

  worst
}

fn Frame.transposed(self) -> Frame { Frame { x: @y, y: @x, width: @height, height: @width } }

fn Frame.in_percent(self, width: F64, height: F64) -> Frame {
  (across, down) = (100.0 / width, 100.0 / height)
  Frame { x: @x * across, y: @y * down, width: @width * across, height: @height * down }
}

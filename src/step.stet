// A road is held as a list of steps. Each is the stretch between two neighboring columns of a page.
import ./distance { Distance }
import ./pattern { Pattern }

// The part of one line that lies in a step. A row is a line number in the sketch.
pub data Piece { row_in: Int, row_out: Int, pattern: Pattern }

// `column` is where the step starts in its page's lines. The pieces are in order from the top.
pub data Step { from: Distance, to: Distance, column: Int, pieces: List<Piece> = [] }

// Returns the positions of the pieces that end on `row`.
pub fn Step.arriving(self, row: Int) -> List<Int> {
  start = @pieces.partition_point(piece => piece.row_out < row)
  end = @pieces.partition_point(piece => piece.row_out <= row)
  List.filled_by(end - start, index => start + index)
}

// For each piece of `steps[index]`, returns the position of the piece that it continues in the step
// before.
pub fn predecessors(steps: [Step], index: Int) -> List<Int?> {
  steps[index].pieces.map(piece => steps.get(index - 1)?.arriving(piece.row_in).first())
}

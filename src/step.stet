// A road is held as a list of steps. Each is the stretch between two neighboring columns of a page.
import ./distance { Distance }
import ./pattern { Pattern }

// The part of one line that lies in a step. A row is a line number in the sketch.
pub data Piece { row_in: Int, row_out: Int, pattern: Pattern }

// `column` is where the step starts in its page's lines. The pieces are in order from the top.
pub data Step { from: Distance, to: Distance, column: Int, pieces: List<Piece> = [] }

// A program that uses the package. It multiplies a chain of matrices and merges some sorted lists,
// and compares the work with a fold from the left.
import foldplan

// With sides in this range, a prediction can't overflow.
type Side = Int where 0 <= it <= 1_000_000

data Shape { rows: Side, columns: Side }
data Matrix { shape: Shape, cells: List<Int> }

fn multiplications(a: Shape, b: Shape) -> Int { a.rows * a.columns * b.columns }
fn product_shape(a: Shape, b: Shape) -> Shape { Shape { rows: a.rows, columns: b.columns } }

fn sample_matrix(rows: Side, columns: Side) -> Matrix {
  Matrix { shape: Shape { rows, columns }, cells: List.filled_by(rows * columns, at => at % 7 - 3) }
}

// Adds the number of multiplications that it makes to `work`.
fn multiply(a: Matrix, b: Matrix, edit work: Int) -> Matrix {
  shape = product_shape(a.shape, b.shape)
  var cells = List.filled(shape.rows * shape.columns, 0)
  for row in 0..shape.rows {
    for inner in 0..a.shape.columns {
      factor = a.cells[row * a.shape.columns + inner]
      for column in 0..shape.columns {
        cells[row * shape.columns + column] += factor * b.cells[inner * shape.columns + column]
        work += 1
      }
    }
  }

  Matrix { shape, cells }
}

fn show_matrices() {
  matrices: List<Matrix> = [
    sample_matrix(80, 5),
    sample_matrix(5, 90),
    sample_matrix(90, 60),
    sample_matrix(60, 3),
    sample_matrix(3, 70),
  ]
  plan = foldplan.plan(matrices.map(matrix => matrix.shape), multiplications, product_shape)
  Console.print("matrices: {plan}")

  var folded = matrices[0], folded_work = 0, planned_work = 0
  for matrix in matrices[1..] { folded = multiply(folded, matrix, edit folded_work) }
  product = plan.run(matrices, (a, b) => multiply(a, b, edit planned_work))
  Console.print("  {planned_work} multiplications, against {folded_work} from the left")
  Console.print("  same product: {product == folded}, results held at once: {plan.most_held()}")
}

// Adds the number of items that it moves to `work`.
fn merge(a: [Int], b: [Int], edit work: Int) -> List<Int> {
  work += a.size + b.size
  (a.list() + b.list()).sorted()
}

fn show_merges() {
  lists = [900, 10, 400, 20, 5].map(size => List.filled_by(size, at => at * 1000 / size))

  // A merge gives the same answer in any order, so the pieces may be reordered.
  plan = foldplan.plan_in_any_order(lists.map(list => Int(list.size)))
  Console.print("sorted lists: {plan}")

  var folded = lists[0], folded_work = 0, planned_work = 0
  for list in lists[1..] { folded = merge(folded, list, edit folded_work) }
  merged = plan.run(lists, (a, b) => merge(a, b, edit planned_work))
  Console.print("  {planned_work} items moved, against {folded_work} from the left")
  Console.print("  same list: {merged == folded}, results held at once: {plan.most_held()}")
}

fn main() {
  show_matrices()
  show_merges()
}

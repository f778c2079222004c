// A mirror is the one move that the player doesn't have, so only tests can make it.
import ./block { Block }
import ./space { Point }

// The block's mirror image along x. It has the same corner, so it stays inside the box.
pub fn mirrored(block: Block) -> Block {
  low = block.corner().x
  high = low + block.extent().x - 1
  Block(block.cells.map(cell => Point { ..cell, x: low + high - cell.x }))
}

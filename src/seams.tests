// These tests cut a drawing into two pages, and expect what one page would give.
import ./helpers { passes_of, read_sketch }

test "a gap that falls on a seam is painted, and the line keeps its color" {
  sketch = "|0        |100\n==========\n|100      |200\n - - - - -"
  expect passes_of(sketch) == ["line 2: double solid 0-90, broken 90-200"]
}

test "a broken line reaches a slash that's across a seam" {
  sketch = [`|0       |90`, `- - - - -`, `|90       |190`, ` \`, `  \- - - -`]
  expect passes_of(sketch.join("\n")) == ["line 2: broken 0-190"]
}

test "a dash that leads to a slash at the page's edge isn't painted twice" {
  expect passes_of([`|0    |60`, `\`, ` - - -`].join("\n")) == ["line 2: broken 0-60"]
}

test "a taper keeps its pattern, though only one dash before it is on its page" {
  sketch = [`|0      |80`, `- - - - -`, `|80      |170`, `-\`, `  \`, `   \- - -`]
  expect passes_of(sketch.join("\n")) == ["line 2: broken 0-170"]
}

// What there is to learn, in the order that it's taught.

pub table Lesson | title: Str {
  singles        | "Single rotations"
  zigzags        | "Zigzags"
  deletions      | "Deletions"
  cascades       | "Deletions with two repairs"
  long_cascades  | "Deletions with three repairs"
}

// A kind of exercise. An insertion's case is named for the two steps down from its red node.
pub table Case  | lesson: Lesson | title: Str {
  left_left     | :singles       | "left-left insertion"
  right_right   | :singles       | "right-right insertion"
  left_right    | :zigzags       | "left-right zigzag"
  right_left    | :zigzags       | "right-left zigzag"
  delete_line   | :deletions     | "straight-line deletion"
  delete_level  | :deletions     | "level-child deletion"
  delete_zigzag | :deletions     | "zigzag deletion"
  two_repairs   | :cascades      | "two-repair deletion"
  three_repairs | :long_cascades | "three-repair deletion"
}

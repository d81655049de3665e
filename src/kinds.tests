test "a kind keeps its name and its parents" {
  var hierarchy = Hierarchy.new()
  rectangle = hierarchy.add("Rectangle")
  rhombus = hierarchy.add("Rhombus")
  square = hierarchy.add("Square", [rectangle, rhombus])

  expect hierarchy.size() == 3 and hierarchy.at(2) == square
  expect hierarchy.find("Rhombus") == rhombus and hierarchy.find("Circle") is none
  expect hierarchy.parents(square) == [rectangle, rhombus]
  expect hierarchy.describe([square, rhombus]) == "(Square, Rhombus)"
}

test "a kind is concrete unless it's added as abstract, whatever its parents are" {
  var hierarchy = Hierarchy.new()
  number = hierarchy.add("Number", is_abstract: true)
  integer = hierarchy.add("Integer", [number])
  small = hierarchy.add("Small", [integer], is_abstract: true)
  expect hierarchy.add("Number") fails :name_taken("Number")
  other = hierarchy.add("Other")

  expect hierarchy.is_abstract(number) and hierarchy.is_abstract(small)
  expect not hierarchy.is_abstract(integer) and not hierarchy.is_abstract(other)
}

test "a kind that's refused leaves no trace" {
  var hierarchy = Hierarchy.new()
  shape = hierarchy.add("Shape")

  // This is the index that Loop itself would get.
  itself = Kind { index: 1 }
  expect hierarchy.add("Loop", [shape, itself]) fails :unknown_parent(itself)
  expect hierarchy.add("Shape", [shape]) fails :name_taken("Shape")
  expect hierarchy.size() == 1 and hierarchy.find("Loop") is none
  expect hierarchy.find("Shape") == shape
}

test "a copy of a hierarchy doesn't see kinds that are added later" {
  var hierarchy = Hierarchy.new()
  shape = hierarchy.add("Shape")
  earlier = copy hierarchy
  circle = hierarchy.add("Circle", [shape])
  expect not earlier.has(circle) and earlier.find("Circle") is none
}

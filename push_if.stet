// Pushes an item or doesn't, without a branch, for a condition that's hard to predict.
pub inline fn push_if<T>(edit items: List<T>, take item: T, condition: Bool) {
  size = items.size + Int(condition)
  items.push(item)
  items.truncate(size)
}

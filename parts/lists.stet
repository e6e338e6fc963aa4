// List helpers that both ways of blending use.

part of blend

// A list is reversed while it's being blended, so that taking its first item shifts no others.
fn reverse_each<T: Owned>(edit lists: List<List<T>>) {
  claim lists.size == (old lists).size
  claim every i, list in old lists { identical(lists[i], list.reversed()) }

  for edit list in lists { list.reverse() }
}

// A caller may keep many of the lists that it's given, so they hold no more spare capacity than if
// they'd grown by doubling.
fn free_spare_capacity<T: Owned>(edit list: List<T>, capacity: Size) {
  claim identical(list, old list)

  if 2 * list.size < capacity { list.shrink_to_fit() }
}

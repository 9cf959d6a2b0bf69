# Searching a list

This proposal adds @FindIndex. Its result is decided in step [@FindIndex#found].

## @FindIndex(_list_, _predicate_ [, _start_])

Gives the position of the first element of _list_ that _predicate_ accepts.

1. If _predicate_ is not callable, throw a TypeError exception.
1. If _start_ is present, then
   1. Let _index_ be @Clamp(_start_, 0, the length of _list_).
1. Else,
   1. Let _index_ be 0.
1. {#next} If _index_ ≥ the length of _list_, return -1.
1. Let _verdict_ be ? @Call(_predicate_, `undefined`, _list_[_index_], _index_).
1. If _verdict_ is true, then
   1. NOTE: The predicate may have changed _list_, so the element at _index_
      need not be the one that it accepted.
   1. {#found} Return _index_.
1. Set _index_ to _index_ + 1.
1. Go to step [#next].

## @Clamp(_x_, _low_, _high_)

1. Assert: _low_ ≤ _high_.
1. If _x_ < _low_, return _low_.
1. If _x_ > _high_, return _high_; otherwise, return _x_.

# Defined elsewhere

## @Call(_function_, _receiver_, ..._arguments_)

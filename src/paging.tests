expect page_of([1, 2, 3], 0, 2) == Page { items: [1, 2], next: 2 }
expect page_of([1, 2, 3], 1, 2) == Page { items: [2, 3], next: none }
expect page_of([1, 2, 3], each(3, 1 << 56), 2) == Page<Int> { items: [], next: none }

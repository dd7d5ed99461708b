expect "{Sort.array(:int, :array(:bool, :int))}" == "(Array Int (Array Bool Int))"

test result_sort {
  :conjunction, [:bool, :bool, :bool]               => :bool
  :conjunction, [:bool, :int]                       => none
  :less, [:int, :int]                               => :bool
  :less, [:bool, :bool]                             => none
  :equal, [:array(:int, :int), :array(:int, :int)]  => :bool
  :equal, [:array(:int, :int), :array(:int, :bool)] => none
  :distinct, [:int, :int, :bool]                    => none
  :ite, [:bool, :int, :int]                         => :int
  :ite, [:bool, :int, :bool]                        => none
  :select, [:array(:int, :bool), :int]              => :bool
  :select, [:array(:int, :bool), :bool]             => none
  :store, [:array(:int, :bool), :int, :bool]        => :array(:int, :bool)
  :store, [:array(:int, :bool), :bool, :int]        => none
  :store, [:int, :int, :int]                        => none
  :ite, [:int, :int, :int]                          => none
}

test "a name can't make one sort's text look like another's" {
  (a, c) = (Sort.declared("a"), Sort.declared("c"))
  expect Sort.declared("Int").text() == `"Int"`
  expect Sort.array(:declared(`a" "b`), c).text() != Sort.array(a, :declared(`b" "c`)).text()
}

import ./records { Files }

fn sample() -> Records {
  Records.read(Files {
    contexts: "context,trench\n1,T10\n2,T2\n3,t2\n4,North\n",
    relations: "upper,lower\n",
    finds: "find,context,kind,from,to\na,3,Seal,,\nb,1,seal,,\nc,3,seal,,\nd,2,bead,,\n",
  })
}

test "the choices ignore case, count a context once, and sort numbers by value" {
  expect choices(sample(), :trench).map(choice => choice.name) == ["North", "T2", "T10"]
  expect choices(sample(), :find_kind)
    == [Choice { name: "bead", contexts: [1] }, Choice { name: "Seal", contexts: [0, 2] }]
}

test "a context has to pass both filters" {
  (trench, find_kind) = (choices(sample(), :trench)[1], choices(sample(), :find_kind)[1])
  expect Filter {}.apply(4) == [0, 1, 2, 3]
  expect Filter { trench }.apply(4) == [1, 2]
  expect Filter { find_kind }.apply(4) == [0, 2]
  expect Filter { trench, find_kind }.apply(4) == [2]
}

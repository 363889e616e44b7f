import system { FakeDisk }

with Fs, Disk, FileInfo, FileControl = FakeDisk.new()

const samples = embed "methods/"

fn load_sample(name: Str) -> Method {
  for (file, contents) in samples { Fs.write_file("methods/{file}", contents) }
  methodfile.load<Method>(grants.readable("methods"), name)
}

test "the sample loads, and reads back from its own text" {
  method = load_sample("lipids.method")
  expect method.fragment_tolerance == 10 and method.retention.start == 0.5
  expect method.adducts.map(adduct => adduct.name) == ["[M+H]+", "[M+NH4]+", "[M+Na]+", "[M+2H]2+"]
  expect methodfile.from_text<Method>("copy", methodfile.to_text(method)) == method
}

test "the sample that includes a table loads" {
  expect load_sample("acids.method").adducts == [
    Adduct { name: "[M-H]-", shift: -1.007276 },
    Adduct { name: "[M+Cl]-", shift: 34.969402 },
    Adduct { name: "[M-2H]2-", shift: -2.014553, charge: 2 },
  ]
}

test "the sample study loads as the method that it includes, with two settings changed" {
  expect load_sample("study.method") == Method {
    ..load_sample("lipids.method"),
    precursor_tolerance: 3,
    retention: Window { start: 0.5, end: 25 },
  }
}

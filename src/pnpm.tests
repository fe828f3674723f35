test "the folder right after node_modules/.pnpm/ is left out, whatever it's called" {
  start = each("", "/", "../../", "購入/")
  folder = each("qs@6.1.0", "@a+b@1.0.0_react@18.3.1", "node_modules", ".pnpm", "*", "購")
  expect any_version("{start}node_modules/.pnpm/{folder}/node_modules/qs@1/index.js")
    == "{start}node_modules/.pnpm/*/node_modules/qs@1/index.js"
}

test "a name may have several such folders" {
  expect any_version("node_modules/.pnpm/a@1/node_modules/.pnpm/b@2/x")
    == "node_modules/.pnpm/*/node_modules/.pnpm/*/x"
  expect any_version("my_node_modules/.pnpm/a@1/node_modules/.pnpm/b@2/x")
    == "my_node_modules/.pnpm/a@1/node_modules/.pnpm/*/x"
}

test "nothing else is taken for one" {
  name = each(
    "my_node_modules/.pnpm/qs@6.1.0/node_modules/qs/x",
    "node_modules/.pnpm-old/qs@6.1.0/node_modules/qs/x",
    ".pnpm/qs@6.1.0/node_modules/qs/x",
    "vendor/qs@6.1.0/x",
    "node_modules/.pnpm/lock.yaml",
    "node_modules/.pnpm//x",
    "node_modules/.pnpm/",
    "",
  )
  expect any_version(name) is none and version_of(name) is none
}

test "a version is the last of pnpm's folders, with the package's own" {
  version = each(
    "node_modules/.pnpm/qs@6.1.0/node_modules/qs/",
    "../購入/node_modules/.pnpm/@a+b@1.0.0/node_modules/@a/b/",
    "node_modules/.pnpm/a@1/node_modules/.pnpm/b@2/node_modules/b/",
    "node_modules/.pnpm/v1/",
  )
  expect version_of("{version}{each("index.js", "lib/deep/er/x.js")}") == version
}

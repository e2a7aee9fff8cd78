// What the command prints when a re-export is pointed elsewhere, or follows a move.
import server/scenarios { CommandResult, run_command }
import ../main { with_acceptances, with_listings }

test "a name that now runs another function breaks callers" with scenarios {
  was = `
    module hash
    fn sha256(data: Text) -> Text
    fn md5(data: Text) -> Text
    module easy
    export hash.sha256 as digest
    `
  now = `
    module hash
    fn sha256(data: Text) -> Text
    fn md5(data: Text) -> Text
    module easy
    export hash.md5 as digest
    `
  with_listings(was, now, () => {
    expect run_command("old.api new.api") == CommandResult {
      exit_code: 1,
      stdout: `
        BREAKS CALLERS

        fn easy.digest(Text): now leads to hash.md5 in place of hash.sha256
          This still compiles, but it calls hash.md5 in place of hash.sha256:
            fn example(text: Text) {
              easy.digest(text)
            }

        1 change: 1 breaks callers, 0 break implementers, 0 are harmless.

        `,
    }
  })
}

test "a wildcard that's pointed at a new function breaks callers, and that one is listed as added"
    with scenarios {
  was = `
    module v1
    fn get(id: Int)
    module api
    export v1.*
    `
  now = `
    module v1
    fn get(id: Int)
    module v2
    fn get(id: Int)
    module api
    export v2.*
    `
  with_listings(was, now, () => {
    expect run_command("old.api new.api") == CommandResult {
      exit_code: 1,
      stdout: `
        BREAKS CALLERS

        fn api.get(Int): now leads to v2.get in place of v1.get
          This still compiles, but it calls v2.get in place of v1.get:
            fn example(int: Int) {
              api.get(int)
            }

        HARMLESS

        fn v2.get(Int): added

        2 changes: 1 breaks callers, 0 break implementers, 1 is harmless.

        `,
    }
  })
}

test "a name that's pointed at an old function runs it, though the first is deleted"
    with scenarios {
  was = `
    fn _sha256(d: Text)
    fn _md5(d: Text)
    export _sha256 as digest
    `
  now = `
    fn _md5(d: Text)
    export _md5 as digest
    `
  with_listings(was, now, () => {
    expect run_command("--public old.api new.api") == CommandResult {
      exit_code: 1,
      stdout: `
        BREAKS CALLERS

        fn digest(Text): now leads to _md5 in place of _sha256
          This still compiles, but it calls _md5 in place of _sha256:
            fn example(text: Text) {
              digest(text)
            }

        1 change: 1 breaks callers, 0 break implementers, 0 are harmless. 1 internal change is left out.

        `,
    }
  })
}

test "a name runs another function if the second took other types, though the first is deleted"
    with scenarios {
  was = `
    fn _sha256(d: Text)
    fn _md5(d: Any)
    export _sha256 as digest
    `
  now = `
    fn _md5(d: Any)
    export _md5 as digest
    `
  with_listings(was, now, () => {
    expect run_command("--public old.api new.api") == CommandResult {
      exit_code: 1,
      stdout: `
        BREAKS CALLERS

        fn digest(Text): now leads to _md5 in place of _sha256; parameter d is widened from Text to Any
          This still compiles, but it calls _md5 in place of _sha256:
            fn example(text: Text) {
              digest(text)
            }

        1 change: 1 breaks callers, 0 break implementers, 0 are harmless. 1 internal change is left out.

        `,
    }
  })
}

test "a call that runs another function needs a silent line, though a parameter's type is renamed"
    with scenarios {
  was = `
    type Data
    type File: Data
    fn sha256(d: Data)
    fn md5(d: Data)
    export sha256 as digest
    `
  now = `
    type Bytes
    type File: Bytes
    fn sha256(d: Bytes)
    fn md5(d: Bytes)
    export md5 as digest
    `
  accepted = `
    callers type Data: removed
    callers fn digest(Data): now leads to md5 in place of sha256; parameter d is changed from Data to Bytes
    callers fn md5(Data): parameter d is changed from Data to Bytes
    callers fn sha256(Data): parameter d is changed from Data to Bytes
    `
  with_acceptances(was, now, accepted, () => {
    expect run_command("--accept accepted.txt --unaccepted old.api new.api") == CommandResult {
      exit_code: 1,
      stdout: `
        silent fn digest(Data): now leads to md5 in place of sha256; parameter d is changed from Data to Bytes

        `,
    }
  })
}

test "a re-export that follows its function to a new name is harmless" with scenarios {
  was = `
    module hash
    fn sha(data: Text) -> Text
    module easy
    export hash.sha as digest
    `
  now = `
    module hash
    fn sha256(data: Text) -> Text
    export hash.sha256 as sha
    module easy
    export hash.sha256 as digest
    `
  with_listings(was, now, () => {
    expect run_command("old.api new.api") == CommandResult {
      exit_code: 0,
      stdout: `
        HARMLESS

        fn hash.sha(Text) (also easy.digest): moved to hash.sha256, and still reachable by this name

        1 change: 0 break callers, 0 break implementers, 1 is harmless.

        `,
    }
  })
}

test "a function that's renamed behind its re-export has only moved" with scenarios {
  was = `
    fn _sha(d: Text)
    fn _md5(d: Text)
    export _sha as digest
    `
  now = `
    fn _sha256(d: Text)
    fn _md5(d: Text)
    export _sha256 as digest
    `
  with_listings(was, now, () => {
    expect run_command("--public old.api new.api") == CommandResult {
      stdout: `
        HARMLESS

        fn digest(Text): moved to _sha256, and still reachable by this name

        1 change: 0 break callers, 0 break implementers, 1 is harmless. 1 internal change is left out.

        `,
    }
  })
}

// errdecode SERVICE [LINE]
//
// Takes apart an error message, by working out which chain of Go functions could have written it.

fn main() {}

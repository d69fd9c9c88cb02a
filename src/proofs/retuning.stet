// Keeping the better rank keeps every pass.
part of retuning

proof fn passes_are_kept(brief: Brief) {
  claim every a: Assessment {
    every b: Assessment {
      keeps_pass_of(a, b, brief) == (not b.passes(brief) or is_no_worse(a, b, brief))
    }
  }

  claim every a: Assessment {
    every b: Assessment {
      every c: Assessment {
        if keeps_pass_of(a, b, brief) and keeps_pass_of(b, c, brief) { keeps_pass_of(a, c, brief) }
      }
    }
  }
}

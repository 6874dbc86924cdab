#!/bin/sh
# Uses the library from another project, as README.md says to, in three programs.
set -eu

library=$(cd "$(dirname "$0")/.." && pwd)
scratch=$(mktemp -d)
trap 'rm -rf "$scratch"' EXIT
cd "$scratch"

stet new . tool empty
stet add "$library" astro/eclipses

# The first is README.md's own, which numbers a minimum.
sed -n '/^```stet$/,/^```$/p' "$library/README.md" | grep -v '^```' > src/main.stet
stet run src/main.stet > numbered
echo 'primary 100, residual 0.003' | diff -u - numbered

# The second checks the ranges of its values, lists and measures an ambiguous minimum's candidates,
# and finds the nearest eclipse.
cat > src/main.stet <<'END'
import astro/eclipses { Ephemeris, Minimum, Number, Phase, Positive, Uncertainty, classify }

fn exact(text: Str) -> Number { Number.read(text) else panic("that isn't a number") }

fn main() {
  star = Ephemeris {
    reference: exact("2450000.5"),
    reference_uncertainty: Uncertainty.of(exact("0.0004")) else panic("it's in range"),
    period: Positive.of(exact("2.5")) else panic("it's in range"),
    period_uncertainty: exact("4e-5"),
    secondary_phase: Phase.of(exact("0.4")) else panic("it's in range"),
  }
  minimum = Minimum { time: exact("2425001.1"), uncertainty: exact("0.01") }
  :ambiguous(candidates) = classify(star, minimum, Number.of(3)) else panic("two eclipses fit")
  for eclipse in candidates.list(2) else panic("two eclipses fit") {
    residual = star.timing(minimum, eclipse).residual.to_fixed(2)
    Console.print("{eclipse.kind.name} {eclipse.cycle} {residual}")
  }

  Console.print("nearest {star.nearest(minimum).kind.name}")
}
END
stet run src/main.stet > candidates
diff -u - candidates <<'END'
primary -10000 0.60
secondary -10000 -0.40
nearest secondary
END

# The third refines an ephemeris that has a reference cycle, and names every case of RefineError.
cat > src/main.stet <<'END'
import astro/eclipses { Ephemeris, Minimum, Number, RefineError, refine }
import big { Integer }

fn exact(text: Str) -> Number { Number.read(text) else panic("that isn't a number") }

fn describe(error: RefineError) -> Text {
  match error {
    :zero_uncertainty(parameter) | :too_many_digits(parameter) => parameter.name
    :exact_minimum(index) => "minimum {index}"
    :nothing_numbered(_) | :unsettled | :period_not_positive => "{error}"
  }
}

fn main() {
  star = Ephemeris {
    reference: exact("2450000.5"),
    reference_uncertainty: exact("0.0004"),
    period: exact("2.5"),
    period_uncertainty: exact("4e-5"),
    secondary_phase: exact("0.4"),
    reference_cycle: Integer.from_int(-7),
  }
  for error in ["0.0004", "0", "9"] {
    minimum = Minimum { time: exact("2450003"), uncertainty: exact(error) }
    refined = refine(star, [minimum], Number.of(3)) catch e {
      Console.print(describe(e))
      continue
    }

    Console.print("{refined.ephemeris.reference_cycle} {refined.numbered_count} {refined.scatter}")
    Console.print("steering {refined.steering}")
  }
}
END
stet run src/main.stet > refined
diff -u - refined <<'END'
-6 1 0
steering [0]
minimum 0
can't refine: the given ephemeris numbers no minimum
END

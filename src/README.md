# A map of the code
Callers only see symmetry.stet, at the top of the package. It keeps a structure as it was described.
For each question, it lays the distinct parts out in a list, and hands that to one module in
questions/. An ordinary count first asks that module whether the answer `plainly_overflows`, and
then calls its `count`. A big count only calls `count`.

## What each question goes through
| Question | Its module in questions/ | The count goes on to | The early refusal goes on to |
|-|-|-|-|
| `count` | unrestricted | Nothing else | Nothing else |
| `count_with` | named_amounts | alternatives and quicker_way, then by_parts or else writing and term_amounts | amounts_quotient |
| `count_families` | families | unrestricted, renamings and unchanged_groups | unrestricted |
| `count_families_with` | family_amounts | named_amounts. Also alternatives and quicker_way, then trades_by_parts or else writing and term_trades | amounts_quotient |
| `count_using_all` | every_color | unrestricted | large_alternatives |
| `count_families_using_all` | every_family | every_color, one_family or families | every_color, then one_family and one_family_quotient |

Printing, `terms()`, `denominator()` and `==` go straight to writing.

## The modules that run
| Folder | Module | What's in it |
|-|-|-|
| structure/ | description | Shapes and joins, as the caller gave them |
| | structure | The distinct parts in a list, and the order to visit them in |
| | alternatives | The walk through a sum's alternatives of one size |
| | shapes, listing | Each shape's symmetries, by how they cycle the positions |
| | permutations | The checks on supplied symmetries |
| questions/ | The six above | A `count` and a `plainly_overflows` each |
| | one_family | The shortcuts for one family that's all used, and their limits |
| | renamings, unchanged_groups | The ways to rename colors, and the groups that each leaves unchanged |
| polynomial/ | cycle_type, polynomial, nesting | Terms, and arithmetic on them |
| | writing, written_out | A structure's whole polynomial |
| | term_amounts, two_colors | Counting named amounts from the terms |
| | term_trades | The same, for colors that trade places |
| by_parts/ | by_parts | Counting up to three named amounts without the polynomial |
| | cells, series, products, powers | The series that it works on, and their arithmetic |
| | groups, crowds, few_mixed | The series for an unordered group |
| | trades_by_parts, splits, trades_in_groups | The same three jobs, for colors that trade places |
| | bounds, group_methods | What both share: which amounts matter, and how to count a group |
| overflow/ | amounts_quotient, one_family_quotient | Bounds on the colorings or splits, divided by the symmetries |
| | tightening | The loop that tightens either until it's settled |
| | shares, coarse_shares, rounded | The rounded arithmetic of those bounds |
| | large_alternatives | An estimate from the alternatives that have room for every color |
| work/ | quicker_way, budget, estimates | The choice between the polynomial and the parts |
| arithmetic/ | numbers, running_total | What big.Nat lacks |

## What's only for claims
Nothing in specs/ or in a proofs/ folder is compiled. A module's longer lemmas are in the proofs/
beside it, under its name. The modules in specs/ say what a right answer is, so keep them apart from
the code that they check, however alike the two look.

| Module in specs/ | What it defines |
|-|-|
| tree | What a description means |
| colorings, onto_colorings | The colorings that a symmetry leaves unchanged, for amounts or using every color |
| divisions | The ways to divide the positions among the colors |
| formal_series, agreement | Series that are never cut short, and when two agree where it matters |
| substitution | Putting a series into a polynomial |
| reorderings | The sum over an unordered group's symmetries |
| exact_quotient, fractions, fraction_values | The colorings divided by the symmetries, with no rounding |

## Where a test goes
| File | What it checks |
|-|-|
| symmetry.tests | Known answers for shapes and joins, and one way of counting against another |
| tests/listing.tests | Every question on small structures, against listing the arrangements |
| tests/laws.tests | Laws that hold for any structure, such as that the divisions add up |
| tests/supplied.tests | Supplied symmetries |
| tests/any_number_of_colors.tests | `count` on large structures |
| tests/amounts_by_parts.tests | `count_with` where the polynomial is too large to write out |
| tests/small_polynomials.tests | Long structures that are quickest from the polynomial |
| tests/early_refusals.tests | That `count_with` refuses an overflow at once |
| tests/families.tests | Colors that may trade places |
| tests/every_color.tests | Using every color, named or in families |
| tests/one_family.tests | The shortcuts for one family that's all used, on random structures |
| tests/many_small_teams.tests | Amounts on a group of many small teams |
| tests/shared_parts.tests | Structures that are built from earlier ones |
| tests/most_positions.tests | Structures of nearly 2^56 positions |
| tests/series.tests, and .tests files in src/ | The arithmetic of one module or a few |
| test/slow_counts.stet | Counts that are too slow for the other tests |
| test/deep_nest.sh | That a built program has stack enough for a deep nest |
| test/as_dependency.sh | The example in README.md, in a new project |
| slow/proved_as_dependency.sh | The proofs, in a new project. Run it by hand after changing one |

tests/helpers/ has what several files share, and no tests. That includes the two slow models.
model.tests lists every arrangement, and shares no code with the package. substitution.tests takes
only each shape's polynomial from it, and works the rest out modulo a prime.

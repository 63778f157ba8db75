# Notes

## Open questions
SPEC.md is a brief, so these were decided here. The owner may want them otherwise.
- **How thin is too thin?** The film has to be at least 4 times the sum of the two surfaces' Ra,
  which is never less than the usual 3 times their combined RMS roughness. A job may set the factor.
- **How are "thick" and "cool" weighed?** Both are limits, and the choice is the one with the most
  room to spare against whichever of the two is nearer.
- **Where does the heat go?** All of it leaves in the oil, and none through the housing. That errs
  on the hot side, most of all for a slow bearing with little flow.

## Rules that must always hold
1. The film's pressure is never below the cavitation pressure that I stated.
2. I'm never offered a choice whose film is too thin for the roughness, or too hot, in any duty.
3. I'm only offered oils that I listed.
4. An oil's viscosity is never guessed beyond the ends of its table.
5. The figures that I'm shown are for a shaft that really floats there: the pressure carries the
   load, the oil carries off the heat, and as much oil leaves as is fed.
6. Every clearance that was tried inside an acceptable range is acceptable, and if anything that was
   tried is acceptable, I'm told.

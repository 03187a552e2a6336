# Salt Tank Fatigue Allowance

An HTTP service that turns a molten salt tank's temperature swings into spent fatigue life, and
judges operating plans against the year's allowance.

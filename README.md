# What Drops When Released

An HTTP service, on Postgres, that follows the brackets, lines and releases holding a submersible's
equipment, to show what falls away and whether the craft can still rise.

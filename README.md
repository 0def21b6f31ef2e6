# retirement
A package for a flash controller's housekeeping loop. It moves data off blocks whose corrected-bit counts have climbed, before the errors become uncorrectable.

expect BusyGap(0s) fails :gap_not_positive
expect BusyGap(-1s) fails :gap_not_positive
expect BusyGap(1us).length == 1us
expect "{InvalidGap.gap_not_positive}" == "the busy gap has to be more than zero"

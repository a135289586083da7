# Remote Hands for Robots

A relay that pairs stuck warehouse robots with remote drivers, and limits each driving command by
the age of the view that the driver was seeing.

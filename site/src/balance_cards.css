/* The look ends a list's long line with "…", and here its end is an amount. */
.list small { white-space: normal; overflow-wrap: anywhere }

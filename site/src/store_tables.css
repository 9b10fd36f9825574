.why { white-space: normal; overflow-wrap: anywhere }

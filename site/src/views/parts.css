.byline { overflow-wrap: anywhere }

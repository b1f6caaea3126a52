h2, .alert { overflow-wrap: anywhere }

.dinner-note { overflow-wrap: anywhere }

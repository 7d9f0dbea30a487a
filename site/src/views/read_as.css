.read-as { font-size: 0.85em; font-weight: 400; overflow-wrap: anywhere }

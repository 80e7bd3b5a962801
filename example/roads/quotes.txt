Hill & Sons: 48,200
Valley Paving: 51,900

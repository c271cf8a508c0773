#!/usr/bin/env python3
"""Checks the guides on paper for A4 and for the largest block. slow/ tries many more sizes."""
from joining import check_block

check_block(297, 210, sheet_count=16, columns=2)
check_block(320, 320, sheet_count=26, columns=2)

#!/usr/bin/env python3
"""Reads go on when the memory is full and each site has ten years of monthly ratings."""
from full_server import check_full_with_monthly

check_full_with_monthly("ratings", {"speed": 1}, capacity="1000.00")

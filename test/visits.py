"""The steps that the scripts here share. They find each control by its label, as a person would."""
import json

from pdfs import PAPER_INCHES, sheets_in

FIRST_DESIGN = (
    "3-1-1-2_66-80-40-45-50-60-70-55-65-50-70-30-60-0-55_rings_fine"
    "_f4d58d-eba05f-c4574a-6b3a5b-1f2440_cream"
)


def button(label):
    """JavaScript for the button that has this label."""
    return f"""Array.from(document.querySelectorAll("button"))
        .find(it => (it.ariaLabel ?? it.textContent) == {json.dumps(label)})"""


def field(label):
    """JavaScript for the field that has this label."""
    return f"""document.querySelector("input[aria-label='{label}']")"""


def press(tab, label):
    tab.click(button(label))


def show_stage(tab, stage):
    tab.click(f"""document.querySelector(".strip [aria-label^='Stage {stage}:']")""")


def set_field(tab, label, value, events=("input", "change")):
    tab.wait_for(f"""{{
        const field = {field(label)}
        field.value = {value}
        for (const name of {json.dumps(events)}) field.dispatchEvent(new Event(name, {{ bubbles: true }}))
        true
    }}""")


def let_it_grow(tab):
    tab.wait_for("document.querySelector('.strip') != null")


def printed(tab, paper):
    """The sheets that the browser's own Print gives."""
    return sheets_in(tab.print_to_pdf(*PAPER_INCHES[paper]))


def printed_on_each_paper(tab):
    return {paper: printed(tab, paper) for paper in PAPER_INCHES}


def press_print(tab):
    """Presses "Print the sheets", in their dialog. `printed` then stands in for the printer."""
    tab.wait_for("window.print = () => {}, true")
    press(tab, "Print the sheets")
